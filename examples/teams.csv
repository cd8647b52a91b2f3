team,lowest,highest
A,120,159
B,240,279
