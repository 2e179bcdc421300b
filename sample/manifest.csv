consignment,product,origin,quantity,value,needs_license
BL-101,0406.90,CH,600,7200.00,yes
BL-102,0406.90,CH,300,3750.00,yes
BL-103,0406.90,NZ,600,5000.00,yes
BL-103,0902.30,IN,80,640.00,no
BL-104,0406.90,NZ,250,2100.00,yes
BL-105,0201.30,AR,400,5600.00,yes
BL-106,0405.10,NZ,50,310.00,yes
