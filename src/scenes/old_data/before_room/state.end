
1043672981 6372 13 2 4065
