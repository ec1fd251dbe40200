person,desk,needs,fixed
Ada,G1,,yes
Ben,U4,,
Cleo,G4,step-free,
Dev,G2,,
Esme,U1,,
Femi,G5,,
Gus,U2,standing,
Hana,G3,,
Ivo,U5,quiet,
Jun,G6,,
Kit,U3,,
