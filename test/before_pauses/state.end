
3972004932 13460 18 2 10079
