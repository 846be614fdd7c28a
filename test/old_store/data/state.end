
1637588985 1914 7 2 1675
