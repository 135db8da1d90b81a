
2078900771 107907 48 2 2145
