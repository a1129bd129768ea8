size,material,ohms_per_kft,ampacity,price_per_ft
14,copper,3.07,15,0.42
12,copper,1.93,20,0.61
10,copper,1.21,30,0.98
8,copper,0.778,50,1.75
6,copper,0.491,65,2.70
4,copper,0.308,85,4.20
2,copper,0.194,115,6.55
1/0,copper,0.122,150,10.40
12,aluminum,3.18,15,
10,aluminum,2.00,25,
8,aluminum,1.28,40,
6,aluminum,0.808,50,0.95
4,aluminum,0.508,65,1.30
2,aluminum,0.319,90,1.80
1/0,aluminum,0.201,120,2.625
