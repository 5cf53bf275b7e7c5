# Bench 412, before the shift
easting,northing,height
512300.000,7012400.000,412.10
512360.000,7012400.000,412.45
512360.000,7012440.000,412.30
512300.000,7012440.000,411.95
512318.250,7012412.500,413.20
512321.750,7012429.000,412.85
512344.500,7012411.250,410.60
512341.000,7012427.750,411.40
