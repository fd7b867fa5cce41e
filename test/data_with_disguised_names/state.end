
1868234851 16663 33 2 5541
