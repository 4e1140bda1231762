Long,Short
2.70,2.21
2.58,1.86
2.64,2.12
2.81,2.36
2.49,5.90
2.97,2.13
,2.30
