team,lowest,highest,category
T120-1,120,159,choose
T120-2,120,159,choose
T120-3,120,159,choose
T120-4,120,159,choose
T160-1,160,199,choose
T160-2,160,199,choose
T160-3,160,199,choose
T200-1,200,239,choose
T200-2,200,239,choose
