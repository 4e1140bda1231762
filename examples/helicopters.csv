Long wings,Short wings
2.41,2.18
2.73,2.44
2.19,1.96
2.58,2.31
2.86,2.62
2.35,2.07
2.64,2.52
2.27,2.23
2.50,2.38
2.69,
