
1092008780 3680 5 3 3506
