
2068824369 7804 15 2 4017
