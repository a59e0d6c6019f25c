
1229021260 7906 10 2 4567
