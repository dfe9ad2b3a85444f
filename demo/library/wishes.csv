reader,book
R1,B2
R1,B1
R2,B2
R2,B5
R3,B4
