expect cycles_of([2, 1, 3, 0]) == [[0, 2, 3], [1]]
expect repeated([2, 1, 3, 0], 5) == [3, 1, 0, 2]
