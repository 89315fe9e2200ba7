
674672520 1767 5 2 1330
