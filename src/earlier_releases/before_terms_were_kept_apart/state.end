
2494617075 35967 62 2 5019
