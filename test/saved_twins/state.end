
2760842444 3608 13 2 2011
