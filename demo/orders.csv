order,line,zip,city,item,price,currency
1001,1,0150,Oslo,bolts,12,NOK
1001,2,0150,Oslo,nuts,8,NOK
1002,1,5003,Bergen,nuts,8,NOK
1002,2,5003,Bergen,washers,8,NOK
1002,3,5003,Bergen,nuts,8,NOK
1003,1,0150,Olso,bolts,12,NOK
1004,1,0151,Oslo,bolts,12,NOK
1004,2,0151,Oslo,washers,8,NOK
1004,3,0151,Oslo,bolts,12,NOK
1005,1,5003,Bergen,washers,8,NOK
1005,2,5003,Bergen,bolts,12,NOK
1006,1,0150,Oslo,nuts,8,NOK
1006,2,0150,Oslo,nuts,8,NOK
