team,lowest,highest,fly,free
A,160,199,,Hal
B,160,199,Ann,
