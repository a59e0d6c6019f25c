
3680101891 7232 10 2 4443
