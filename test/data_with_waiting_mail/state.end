
3472117906 17516 21 3 6979
