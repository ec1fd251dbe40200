person,colleague,trips
Ada,Ben,12
Ben,Ada,9
Ben,Jun,4
Jun,Ada,6
Cleo,Esme,15
Esme,Femi,8
Femi,Cleo,10
Dev,Gus,14
Gus,Kit,7
Kit,Dev,5
Hana,Ivo,11
Ivo,Hana,6
Hana,Gus,2
Kit,Ada,1
