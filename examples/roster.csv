name,age,back,breast,fly,free
Ann,62,30.10,36.00,29.50,26.00
Bo,28,31.00,,30.25,27.10
Cy,33,,37.45,,28.00
Dee,41,35.50,41.00,33.00,29.99
Eli,35,34.00,,,28.40
Flo,66,44.20,1:01.05,,37.00
Gus,58,41.00,47.30,,35.15
Hal,71,,52.00,,38.60
Ida,25,45.00,,,39.00
