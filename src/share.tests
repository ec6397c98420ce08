fn demand(least: Size, weight: Size) -> Demand { Demand { least, weight } }

expect share(12, [demand(1, 1), demand(1, 2)]) == [4, 8]
expect share(12, [demand(9, 1), demand(1, 2)]) == [9, 3]
expect share(7, [demand(1, 5), demand(1, 5)]) == [3, 4]
