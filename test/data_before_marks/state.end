
1727464491 53660 125 2 5327
