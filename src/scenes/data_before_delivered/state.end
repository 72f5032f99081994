
1761003199 11540 11 2 4454
