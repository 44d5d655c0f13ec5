
956901908 4188 14 2 2291
