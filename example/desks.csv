desk,features
G1,step-free
G2,step-free
G3,step-free; standing
G4,step-free
G5,step-free
G6,step-free
U1,
U2,standing
U3,
U4,quiet
U5,quiet
U6,quiet; standing
