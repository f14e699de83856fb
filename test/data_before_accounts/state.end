
1395780782 6405 22 2 4469
