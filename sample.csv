customer,Lentil dal,Miso salmon,Pad thai,Mushroom pie,Kale salad
Ada,4,8,4,4,4
Ben,5,8,4,5,5
Cleo,5,6,5,7,5
Dev,5,8,5,5,5
Elif,6,8,5,4,4
Finn,4,7,3,5,1
Gus,4,5,5,2,
Hana,5,7,6,4,5
Ivo,4,6,5,3,1
Jo,3,7,4,3,3
Kai,6,10,6,5,3
Lena,2,7,2,3,3
Mo,6,8,4,4,2
Nia,5,8,3,6,4
Omar,4,6,6,4,3
Pia,3,7,4,4,4
Quinn,4,7,5,4,3
Rosa,4,7,5,6,6
Sam,3,6,4,4,2
Tess,6,8,,8,5
Uma,6,8,7,7,4
Vic,6,9,8,7,4
Wen,4,6,2,3,1
Yara,5,10,6,2,3
