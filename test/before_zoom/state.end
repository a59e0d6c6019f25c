
1318447072 7298 9 2 4519
