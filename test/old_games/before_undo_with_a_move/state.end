
1034664216 4811 5 3 3569
