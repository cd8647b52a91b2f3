name,age,back,breast,fly,free,sex
S0,30,32.58,37.04,33.46,34.44,M
S1,30,34.71,36.28,32.63,32.66,M
S2,30,37.24,37.80,36.78,36.15,M
S3,30,33.60,36.35,34.40,37.16,M
S4,30,37.11,34.16,35.98,35.52,M
S5,30,34.89,36.46,36.80,36.75,M
S6,30,37.62,36.52,36.80,33.67,F
S7,30,33.09,37.98,34.53,35.91,F
S8,30,36.49,34.09,34.93,35.35,F
S9,27,37.29,36.25,35.43,35.41,F
S10,28,33.63,36.85,33.09,37.25,M
S11,29,36.85,37.26,34.30,31.90,M
S12,24,34.56,36.01,32.99,31.99,F
S13,25,35.40,33.03,36.58,34.90,F
S14,26,33.63,36.22,33.94,37.01,F
S15,27,32.85,35.66,32.36,36.36,M
S16,28,34.01,35.73,33.18,36.65,M
S17,29,33.64,35.67,36.07,32.76,F
S18,24,31.71,32.97,35.14,30.91,F
S19,25,34.84,36.85,33.44,33.38,F
S20,26,35.17,35.03,33.65,35.13,M
S21,27,35.06,33.32,32.01,33.60,M
S22,28,36.55,33.99,32.95,35.88,F
S23,29,32.45,32.27,36.83,32.03,F
S24,24,34.39,32.20,35.20,31.81,F
S25,25,32.62,36.49,33.84,32.01,M
S26,26,31.75,36.03,33.44,34.91,M
S27,67,40.32,43.38,41.29,40.42,F
S28,68,39.78,40.12,40.88,44.77,F
S29,69,39.99,44.88,41.70,41.69,F
S30,64,39.73,41.46,44.72,40.86,M
S31,65,39.68,44.75,40.35,44.35,M
S32,66,42.07,39.31,43.31,41.70,F
S33,67,43.57,43.60,43.79,42.53,F
S34,68,41.37,40.33,43.28,40.15,F
S35,69,44.62,42.74,40.40,43.72,M
S36,64,44.67,43.55,44.09,42.96,M
S37,65,39.02,42.37,39.29,42.42,F
S38,66,43.47,40.47,44.82,44.96,F
S39,67,44.62,41.68,40.18,41.84,F
S40,68,41.21,42.91,45.59,41.30,M
S41,69,42.08,42.23,43.86,44.80,M
S42,64,42.91,40.18,41.93,39.67,F
S43,65,41.10,40.31,41.57,39.77,F
S44,66,42.84,43.10,39.88,44.52,F
S45,37,34.20,35.21,35.94,35.29,M
S46,53,41.72,38.39,39.84,41.23,F
S47,33,35.93,36.81,36.96,37.26,M
