
3261801945 32438 54 2 5517
