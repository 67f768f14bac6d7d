shade,approved_with
NAVY-A,NAVY-B
NAVY-B,NAVY-C
