
1549205063 3888 13 2 2110
