
2834076408 2516 7 2 1330
