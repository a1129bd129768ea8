size,material,ohms_per_kft,ampacity
14,copper,3.07,15
12,copper,1.93,20
10,copper,1.21,30
8,copper,0.778,50
6,copper,0.491,65
4,copper,0.308,85
2,copper,0.194,115
1/0,copper,0.122,150
12,aluminum,3.18,15
10,aluminum,2.00,25
8,aluminum,1.28,40
6,aluminum,0.808,50
4,aluminum,0.508,65
2,aluminum,0.319,90
1/0,aluminum,0.201,120
