name,age,back,breast,fly,free
s0,26,,38.03,32.15,27.89
s1,24,34.27,38.96,32.15,
s2,71,46.61,51.40,44.28,38.05
s3,25,35.33,38.28,33.01,28.89
s4,68,46.96,,44.12,39.07
s5,29,34.56,39.08,32.35,28.95
s6,28,34.89,39.01,,28.10
s7,24,34.70,39.38,33.13,28.60
s8,67,46.97,52.16,43.55,38.92
s9,71,46.13,51.54,43.29,37.72
s10,73,47.68,52.35,44.70,38.99
s11,30,34.11,40.18,33.62,29.28
s12,73,47.73,52.94,44.34,39.83
s13,32,36.36,39.79,34.26,29.62
s14,69,46.00,51.33,43.18,36.98
s15,70,47.21,,,39.14
s16,74,45.32,50.37,42.50,37.82
s17,26,34.39,37.95,32.32,27.82
s18,72,47.10,,43.54,38.83
s19,74,47.86,51.79,44.56,39.51
s20,73,48.39,53.78,46.37,39.96
s21,28,34.17,37.75,31.96,27.55
s22,71,46.14,51.54,44.05,37.87
s23,68,45.65,,41.99,37.52
s24,25,33.16,,31.73,27.56
s25,70,47.66,54.20,44.14,39.42
s26,24,34.01,37.72,32.32,28.29
s27,69,46.45,52.10,43.55,37.98
s28,24,34.54,38.43,32.03,
s29,26,33.48,37.16,31.36,27.36
s30,71,46.70,52.29,,38.21
s31,72,,53.57,45.39,39.57
s32,29,34.49,,32.21,28.24
s33,74,47.66,52.33,43.76,
s34,26,33.34,37.82,31.96,28.00
s35,24,34.17,37.73,31.84,27.87
s36,69,,51.09,42.97,37.83
s37,74,47.52,53.85,45.42,39.75
s38,29,36.19,40.59,,29.67
s39,68,45.93,51.58,,37.40
