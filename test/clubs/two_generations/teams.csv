team,lowest,highest
t0,120,159
t1,120,159
t2,240,279
t3,240,279
t4,240,279
t5,240,279
t6,160,199
