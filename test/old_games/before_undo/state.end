
1807353251 3979 7 2 2364
