team,Gender,lowest,highest
A,women,160,199
