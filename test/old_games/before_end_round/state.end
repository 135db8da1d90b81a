
2415178035 4865 8 2 2087
