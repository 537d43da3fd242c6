
3987518064 9690 7 4 8364
