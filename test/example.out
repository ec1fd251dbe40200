New plan
Ada   G1  fixed
Ben   G2  was U4
Cleo  G4
Dev   U1  was G2
Esme  G6  was U1
Femi  G5
Gus   U2
Hana  U4  was G3
Ivo   U5
Jun   G3  was G6
Kit   U3

Order of moves
1.  Ben   clears U4 and waits
2.  Hana  moves from G3 to U4
3.  Jun   moves from G6 to G3
4.  Esme  moves from U1 to G6
5.  Dev   moves from G2 to U1
6.  Ben   moves in at G2

Walking before  4,485.0 m
Walking after     421.0 m
Walking saved   4,064.0 m  90.6%
People moved            5  of at most 5
