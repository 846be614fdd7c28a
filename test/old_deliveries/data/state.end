
1589564327 2373 10 2 1895
