Student,Long,Short,Notes
Ann,2.41,2.18,
Bo,2.73,2.44,windy
Cy,2.19,2.25,
Dee,,,absent
Eli,2.58,2.31,second try
Fay,2.66,2.29,
Gus,2.35,2.30,
Hal,2.80,2.52,
