
1422058218 33730 56 2 5395
