# Minuet in G, by Christian Petzold, bars 1 to 8.
# Each line is a bar, an onset in quavers, and the notes that are due then in the left and right hands.
1 0 L G3 B3 D4 R D5
1 2 R G4
1 3 R A4
1 4 L A3 R B4
1 5 R C5
2 6 L B3 R D5
2 8 R G4
2 10 R G4
3 12 L C4 R E5
3 14 R C5
3 15 R D5
3 16 R E5
3 17 R F#5
4 18 L B3 R G5
4 20 R G4
4 22 R G4
5 24 L A3 R C5
5 26 R D5
5 27 R C5
5 28 R B4
5 29 R A4
6 30 L G3 R B4
6 32 R C5
6 33 R B4
6 34 R A4
6 35 R G4
7 36 L D4 R F#4
7 38 L B3 R G4
7 39 R A4
7 40 L G3 R B4
7 41 R G4
8 42 L D4 R A4
8 44 L D3
8 45 L C4
8 46 L B3
8 47 L A3
