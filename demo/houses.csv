address,price,size,square_feet,region
1 Alder Row,212,62,667.368,east
4 Birch Way,251,80,861.12,east
9 Cedar Close,289,95,1022.58,east
2 Dock Street,330,118,1270.152,east
7 Elm Court,365,131,1410.084,east
3 Fell Road,168,55,592.02,north
8 Glen View,199,78,839.592,north
5 Heath Lane,214,,,north
6 Ivy Bank,232,101,1087.164,north
1 Juniper Hill,259,124,1334.736,north
The Old Mill,395,190,2045.16,north
2 Kings Quay,263,58,624.312,south
5 Lark Rise,322,75,807.3,south
9 Marine Drive,401,97,1044.108,south
3 Nore Parade,447,112,1205.568,south
8 Ocean Terrace,540,135,1453.14,south
