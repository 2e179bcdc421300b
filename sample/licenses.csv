license,products,origins,quantity,expires
DAIRY-JUN,0406.90;0405.10,CH;NZ,600,2027-06-30
DAIRY-MAR,0406.90,CH;NZ,400,2027-03-31
BEEF-FEB,0201.30,AR;UY,1000,2027-02-28
