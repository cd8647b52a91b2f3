name,age,back,breast,fly,free,sex
s45,40,40.00,40.00,40.00,40.00,F
s44,53,43.00,43.00,43.00,43.00,F
s6,37,,39.00,39.00,39.00,F
s41,22,,30.00,30.00,30.00,M
s23,37,,35.00,35.00,35.00,M
s25,63,46.00,46.00,46.00,46.00,F
s48,25,31.00,31.00,31.00,31.00,M
s27,46,41.00,41.00,41.00,41.00,F
s28,75,46.00,46.00,46.00,46.00,M
s5,22,34.00,34.00,34.00,,F
s42,82,,48.00,48.00,48.00,M
s19,76,50.00,50.00,50.00,50.00,F
s3,53,43.00,43.00,43.00,43.00,F
s26,58,45.00,,45.00,45.00,F
s1,48,,42.00,42.00,42.00,F
s20,46,37.00,37.00,,,M
s12,66,43.00,43.00,,43.00,M
s0,61,46.00,46.00,46.00,46.00,F
s34,27,,36.00,36.00,36.00,F
s11,32,33.00,33.00,33.00,33.00,M
s36,71,45.00,,45.00,45.00,M
s9,37,35.00,35.00,,35.00,M
s16,47,42.00,42.00,,42.00,F
s29,82,,48.00,48.00,,M
s35,25,35.00,35.00,35.00,35.00,F
s32,49,42.00,42.00,42.00,,F
s24,32,37.00,37.00,37.00,,F
s21,71,45.00,45.00,45.00,,M
s8,22,30.00,30.00,30.00,,M
s38,79,47.00,47.00,47.00,47.00,M
s31,67,,44.00,44.00,44.00,M
s37,78,47.00,47.00,47.00,,M
s15,46,41.00,41.00,,41.00,F
s43,58,41.00,41.00,41.00,41.00,M
s22,56,40.00,40.00,40.00,,M
s2,48,42.00,42.00,42.00,42.00,F
s10,59,41.00,41.00,41.00,,M
s13,38,35.00,35.00,35.00,35.00,M
s40,67,44.00,,44.00,44.00,M
s4,66,47.00,47.00,47.00,47.00,F
s47,53,43.00,43.00,43.00,43.00,F
s14,56,44.00,44.00,44.00,44.00,F
s17,22,34.00,34.00,34.00,,F
s46,76,,,50.00,50.00,F
s18,39,39.00,,39.00,39.00,F
s33,68,,48.00,48.00,48.00,F
s7,25,,35.00,35.00,35.00,F
s30,28,32.00,32.00,32.00,32.00,M
s39,36,34.00,34.00,34.00,34.00,M
