team,lowest,highest,fly
A,160,199,Hal
