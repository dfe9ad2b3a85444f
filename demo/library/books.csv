id,title,series,volume,bytes,file
B1,Kidnapped,David Balfour,1,26,kidnapped.txt
B2,Catriona,David Balfour,2,25,catriona.txt
B3,Alice's Adventures in Wonderland,Alice,1,49,alice.txt
B4,Through the Looking-Glass,Alice,2,42,glass.txt
B5,Emma,,,21,emma.txt
