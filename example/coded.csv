# Bench 412, after the shift, with a name and a code for each point
name,easting,northing,height,code
1,512299.500,7012399.000,412.05,GND
2,512361.000,7012399.500,412.10,GND
3,512360.500,7012441.000,412.00,GND
4,512299.000,7012440.500,411.90,TOE
5,512315.000,7012420.000,411.85,GND
6,512331.500,7012409.750,411.95,TOE
7,512347.250,7012421.500,412.05,GND
