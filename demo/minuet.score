# Minuet in G, by Christian Petzold, bars 1 to 8.
# Each line is a bar, an onset in quavers, and the notes that are due then.
1 0 G3 B3 D4 D5
1 2 G4
1 3 A4
1 4 A3 B4
1 5 C5
2 6 B3 D5
2 8 G4
2 10 G4
3 12 C4 E5
3 14 C5
3 15 D5
3 16 E5
3 17 F#5
4 18 B3 G5
4 20 G4
4 22 G4
5 24 A3 C5
5 26 D5
5 27 C5
5 28 B4
5 29 A4
6 30 G3 B4
6 32 C5
6 33 B4
6 34 A4
6 35 G4
7 36 D4 F#4
7 38 B3 G4
7 39 A4
7 40 G3 B4
7 41 G4
8 42 D4 A4
8 44 D3
8 45 C4
8 46 B3
8 47 A3
