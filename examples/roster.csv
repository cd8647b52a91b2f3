name,sex,age,back,breast,fly,free
Ann,F,62,30.10,36.00,29.50,26.00
Bo,M,28,31.00,,30.25,27.10
Cy,M,33,,37.45,,28.00
Dee,F,41,35.50,41.00,33.00,29.99
Eli,M,35,34.00,,,28.40
Flo,F,66,44.20,1:01.05,,37.00
Gus,M,58,41.00,47.30,,35.15
Hal,M,71,,52.00,,38.60
Ida,F,25,45.00,,,39.00
