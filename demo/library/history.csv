reader,book
R2,B1
