No paper clip,One paper clip
2.4,2.1
2.9,2.6
1.9,2.0
2.6,2.2
3.1,2.8
2.2,2.2
2.7,2.3
2.0,1.8
