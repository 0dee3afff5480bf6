
517704478 50441 90 2 5049
