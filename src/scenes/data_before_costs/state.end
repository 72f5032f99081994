
3613008876 13955 13 2 4637
