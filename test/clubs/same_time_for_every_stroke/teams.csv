team,lowest,highest,category,back,breast,fly,free
t0,210,219,women,,,s2,
t1,150,159,women,,,,
t2,150,159,men,,,,
t3,200,209,mixed,,,,
t4,180,189,women,,,,
t5,210,219,men,,,,
t6,190,199,women,,,,s27
t7,250,259,men,,,,
t8,160,169,women,,,,
t9,260,269,men,,,,
t10,220,229,men,,s41,,
t11,220,229,women,,,,
