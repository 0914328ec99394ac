# Lantern Pot, a made-up cave.
# Two shots have blunders in them,
# and one passage isn't tied in.

trip 2026-03-14 Entrance series
fix A0 1000 2100 412  # Lantern Pot
A0  A1  129.5 -23.0 10.08  1.5 1.5 1.9 1.1
A1  A2  083.5 -23.5  9.93  1.1 0.9 2.1 0.9
A2  A3  140.0 -17.5  9.74  1.7 1.3 2.0 2.0  # head of the pitch
A3  A4      - -90.0 17.99  3.8 3.2 3.9 2.1  # Lantern Pitch
A4  A5  153.5 -15.0 11.57  1.6 2.4 2.8 2.2
A5  A6  195.0  -9.5 11.58  2.4 2.6 3.6 1.4
A6  A7  140.5 -13.5 13.11  5.8 6.2 5.1 3.9  # Hall of Echoes
A7  A8  116.5  -3.0 11.22  9.0 6.0 7.4 3.6

trip 2026-04-11 Streamway and oxbow
A8  B1  116.5 -12.0 13.74  3.5 2.5 3.6 2.4
B1  B2  068.5 -10.0 10.93  2.5 1.5 3.6 1.4
B2  B3  119.0  -4.5 12.60  2.6 1.4 3.0 2.0
B3  B4  155.0 -13.0 12.47  2.3 1.7 3.4 2.6
B4  B5  109.0  -8.5 12.86  1.9 3.1 2.8 2.2
B5  B6  061.0 -13.5 12.89  2.4 1.6 2.2 1.8
B6  B7  122.0 -25.0 14.37  1.9 3.1 4.6 2.4  # cascade
B7  B8  158.5 -12.5 13.36  2.5 3.5 2.3 1.7
B8  B9  133.0 -14.0 12.39  3.3 4.7 1.2 0.8  # sump
B3  C1  043.0 +14.5 12.38  0.8 1.2 1.5 0.5
C1  C2  080.0  +5.5 11.23  1.1 1.4 1.0 1.0
C2  C3  134.5 -23.0 12.39  0.8 1.2 1.3 0.7
C3  B6  174.5 -29.5 13.96  2.1 1.9 2.9 1.1  # the oxbow rejoins

trip 2026-05-23 Gour Gallery
A7  D1  228.0 +16.5 14.05  3.1 1.9 2.8 1.2
D1  D2  251.5 +22.0 13.60  2.5 3.5 3.0 1.0
D2  D3  205.0 +13.0 13.72  3.8 4.2 3.2 2.8  # gour pools
D3  D4  340.5  -8.0 14.07  2.6 3.4 3.5 1.5
D4  D5  117.5 -17.0 13.99  3.6 5.4 4.8 2.2
D5  D6  068.0 -17.0 13.55  2.7 2.3 2.3 1.7
D6  D7  034.5  -9.0 12.36  1.4 2.6 1.7 1.3
D7  D8  059.0 -23.0 12.70  1.6 1.4 1.6 1.4
D8  B1  019.0  +3.5 12.74  3.9 2.1 4.0 2.0  # back at the stream
D3  D9  254.5 +18.5 12.09  1.1 1.9 2.2 0.8
D9  D10 222.0 +18.0 12.62  0.7 1.3 1.3 0.7
D10 D11 191.5  +6.5  9.23  2.2 3.8 1.9 1.1  # choked

trip 2026-07-04 The Gridiron
B4  E1  202.5 -23.0 12.66  1.1 0.9 1.4 0.6
E1  E2  180.5 -18.0 10.41  1.2 0.8 1.1 0.4
E2  E3  181.0  -1.0 17.03  0.9 0.6 0.6 0.4
E3  E4  265.0 -14.5 12.37  0.7 1.3 0.7 0.3
E4  E5  354.5  +1.0 11.04  0.9 0.6 0.6 0.4
E5  E6  020.5 +29.5  9.85  0.8 1.2 1.0 0.5
E6  E1  064.0  +6.0 11.23  1.0 1.0 1.1 0.9

trip 2026-08-15 Badger Hole
fix F0 1131 2096 403  # Badger Hole
F0  F1  240.5 -26.5 11.39  0.9 1.1 1.0 1.0
F1  F2  201.0 -29.5 12.37  1.2 1.8 1.6 1.4
F2  F3  255.5 -20.0 12.02  2.2 2.8 2.7 1.3
F3  F4      - -90.0 10.03  2.4 1.6 3.6 1.4  # Badger Pitch
F4  F5  219.0 -13.5 13.13  1.2 1.8 1.9 1.1
F5  C2  200.5 -11.5 14.20  1.4 1.1 1.5 0.5  # through trip!

trip 2026-09-26 Moonmilk Grotto
# The tie-in is on a muddy page:
# B2 G0 351.0 +22.5 13.15
G0  G1  338.0 +20.5 11.47  1.2 1.8 1.2 0.8
G1  G2  024.5 +18.0 12.70  2.2 2.8 2.8 1.2
G2  G3  064.0 +10.0 11.36  6.1 3.9 3.6 3.4  # moonmilk
G3  G4  114.0  +0.0  9.81  1.8 2.2 2.1 0.9
