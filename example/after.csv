# Bench 412, after the shift
easting,northing,height
512299.500,7012399.000,412.05
512361.000,7012399.500,412.10
512360.500,7012441.000,412.00
512299.000,7012440.500,411.90
512315.000,7012420.000,411.85
512331.500,7012409.750,411.95
512347.250,7012421.500,412.05
