from,to,metres
G1,ground west,1.5
G2,ground west,1.5
G3,ground west,2
G4,ground east,1.5
G5,ground east,1.5
G6,ground east,2
ground west,ground east,18
ground west,foot of stairs,6
foot of stairs,top of stairs,20
top of stairs,upper west,6
upper west,upper east,18
U1,upper west,1.5
U2,upper west,1.5
U3,upper west,2
U4,upper east,1.5
U5,upper east,1.5
U6,upper east,2
