
3999232248 20720 39 2 5181
