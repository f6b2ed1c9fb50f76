course,title,kind,section,days,start,end,weeks,building,room,lectures
BIO110,Cells and Organisms,lecture,L1,Tue Thu,09:00,10:20,1-12,Darwin,Theatre,
BIO110,Cells and Organisms,lecture,L2,Tue Thu,12:00,13:20,1-12,Darwin,Theatre,
BIO110,Cells and Organisms,lab,B1,Mon,14:00,16:50,2 4 6 8 10 12,Darwin,2.04,
BIO110,Cells and Organisms,lab,B2,Tue,14:00,16:50,2 4 6 8 10 12,Darwin,2.04,
BIO110,Cells and Organisms,lab,B3,Thu,14:00,16:50,2 4 6 8 10 12,Darwin,2.04,
BIO110,Cells and Organisms,lab,B4,Fri,14:00,16:50,2 4 6 8 10 12,Field Station,,
CHEM101,General Chemistry,lecture,L1,Mon Wed Fri,09:00,09:50,1-12,Curie,101,
CHEM101,General Chemistry,lecture,L2,Mon Wed Fri,11:00,11:50,1-12,Curie,101,
CHEM101,General Chemistry,lab,B1,Mon,14:00,16:50,1 3 5 7 9 11,Curie,Lab A,L1
CHEM101,General Chemistry,lab,B2,Tue,14:00,16:50,1 3 5 7 9 11,Curie,Lab A,L1
CHEM101,General Chemistry,lab,B3,Wed,14:00,16:50,1 3 5 7 9 11,Curie,Lab A,L2
CHEM101,General Chemistry,lab,B4,Thu,14:00,16:50,2 4 6 8 10 12,Curie,Lab A,L2
CS105,Programming,lecture,L1,Mon Wed,12:00,12:50,1-12,Turing,G1,
CS105,Programming,lecture,L2,Tue Thu,11:00,11:50,1-12,Turing,G1,
CS105,Programming,lab,B1,Mon,15:00,16:50,2-12,Turing,1.10,
CS105,Programming,lab,B2,Wed,09:00,10:50,2-12,Turing,1.10,
CS105,Programming,lab,B3,Wed,14:00,15:50,2-12,Turing,1.10,
CS105,Programming,lab,B4,Fri,12:00,13:50,2-12,Turing,1.10,
ECON100,Principles of Economics,lecture,L1,Mon Wed,13:00,13:50,1-12,Main Hall,Great Hall,
ECON100,Principles of Economics,lecture,L2,Tue Thu,10:30,11:50,1-12,Main Hall,Great Hall,
GEOL120,Earth in the Field,lecture,L1,Mon Wed,10:00,10:50,1-12,Field Station,,
GEOL120,Earth in the Field,lab,B1,Thu,13:00,16:50,1-6,Field Station,,
GEOL120,Earth in the Field,lab,B2,Thu,13:00,16:50,7-12,Field Station,,
HIST130,The Modern World,lecture,L1,Tue,09:00,10:50,1-6,Main Hall,12,
HIST130,The Modern World,lecture,L1,Fri,13:00,13:50,1-12,Main Hall,14,
MATH101,Calculus I,lecture,L1,Mon Wed Fri,09:00,09:50,1-12,Main Hall,3,
MATH101,Calculus I,lecture,L2,Mon Wed Fri,10:00,10:50,1-12,Main Hall,3,
MATH101,Calculus I,lecture,L3,Tue Thu,09:00,10:20,1-12,Turing,G2,
MUS115,Music Theory,lecture,L1,Mon Wed,10:00,10:50,1-12,Main Hall,Recital Room,
PHYS101,Mechanics,lecture,L1,Mon Wed Fri,10:00,10:50,1-12,Curie,201,
PHYS101,Mechanics,lecture,L2,Mon Wed Fri,13:00,13:50,1-12,Curie,201,
PHYS101,Mechanics,lab,B1,Tue,14:00,16:50,2 4 6 8 10 12,Curie,Lab C,L1
PHYS101,Mechanics,lab,B2,Wed,14:00,16:50,2 4 6 8 10 12,Curie,Lab C,L1 L2
PHYS101,Mechanics,lab,B3,Thu,14:00,16:50,1 3 5 7 9 11,Curie,Lab C,L2
