
218899693 4103 13 2 2357
