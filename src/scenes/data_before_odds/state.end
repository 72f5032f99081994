
3874601586 15779 12 2 4549
