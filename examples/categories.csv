team,category,lowest,highest
A,mixed,120,159
B,choose,200,239
