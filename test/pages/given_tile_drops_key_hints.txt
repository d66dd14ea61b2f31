Turn the Wires Home (hard, seed 1)
Turn the tiles until the supply ■ reaches every lamp ○,
with no loose ends and no loops. North is up.
Already turned the right way: F2.

     A   B   C   D   E   F   G   H   I   J
   ·   ·   ·   ·   ·   ·   ·   ·   ·   · ╻ ·
 1  ━┓  ━┓   ┏━━━○   ┏━━━━━━━○  ━┓  ━━━━━┛
   · ┃ · ┃ · ┃ ·   · ╹ ·   ·   · ╹ · ╻ ·   ·
 2   ○   ┗━  ┣━  ○━━━┳━━━○  ━┓  ━┓  ━┛   ┏━
   · ╻ ·   · ┃ ·   · ╹ · ╻ · ╹ · ┃ ·   · ┃ ·
 3   ○   ○━  ┣━━━┳━━━┳━  ○   ○━  ○  ━┳━━━┛
   · ╻ · ╻ · ┃ · ┃ · ┃ ·   · ╻ · ╻ · ╹ ·   ·
 4  ━┫   ┣━  ┃  ━┛  ━┛  ━┳━━━┛  ━┛  ━○  ━━━
   · ┃ · ┃ · ┃ ·   · ╻ · ┃ · ╻ ·   ·   · ╻ ·
 5   ┃   ┗━━━┛  ━┓   ■━━━┻━━━┻━━━┳━━━┳━  ┗━
   · ╹ · ╻ · ╻ · ╹ · ┃ · ╻ ·   · ╹ · ┃ ·   ·
 6  ━━━━━┛  ━┻━  ○  ━┫  ━┛   ○   ○   ┃   ○━
   · ╻ ·   ·   · ╹ · ╹ · ╻ · ┃ · ╹ · ┃ ·   ·
 7   ┃  ━○   ○━━━○   ○━  ○  ━┻━━━┓  ━┻━  ┏━
   · ┃ ·   · ╻ · ╻ · ╻ · ╻ ·   · ╹ · ╻ · ┃ ·
 8  ━┫  ━━━━━┻━━━┫   ┗━━━┛  ━┓  ━○  ━┛   ┗━
   · ┃ ·   · ╻ · ┃ · ╻ · ╻ · ┃ · ╻ · ╻ · ╻ ·
 9   ┃  ━○   ○   ┗━━━┫  ━┫   ○   ┗━  ┣━━━┛
   · ┃ · ╻ ·   ·   · ╹ · ┃ ·   · ╻ · ╹ ·   ·
10   ┗━━━┫  ━○   ○━  ○  ━┛  ━┳━  ┗━  ┏━━━○
   ·   · ╹ ·   ·   · ╹ ·   · ╹ ·   · ╹ ·   ·

Key hints

Before each hint, and after the last, fit tiles to their neighbors and the border until stuck.

1. Fitting leaves the lamp at D2 as ╺, ╻ or ╸. Pointing west would seal off A1, B1, C1, D1, A2, B2, C2 and D2. So it is ╺ or ╻, and doesn't point north or west.
2. Fitting leaves the tee at E2 as ┣ or ┻. Pointing east and west would seal off E1, F1, G1, D2, E2 and F2. So it points north, east and south: ┣.
3. Fitting leaves the lamp at D6 as ╹, ╺, ╻ or ╸. Pointing south would seal off D6 and D7. So it is ╹, ╺ or ╸, and doesn't point south.
4. Fitting leaves the elbow at F6 as ┗, ┏, ┛ or ┓. Pointing east and south would seal off F6, G6 and F7. So it is ┗, ┛ or ┓.
5. Fitting leaves the lamp at G6 as ╹, ╺, ╻ or ╸. Pointing east would seal off G6 and H6. So it is ╹, ╻ or ╸, and doesn't point east.
6. Fitting leaves the lamp at B7 as ╹ or ╺. Pointing east would seal off B7 and C7. So it points north: ╹.
7. Fitting leaves the tee at C6 as ┻, ┫ or ┳. Pointing east and south would seal off B6, C6, D6, B7 and C7. So it is ┻ or ┫, and points north and west.
8. Fitting leaves the tee at E3 as ┣, ┻ or ┫. Pointing east and west would seal off A1, B1, C1, D1, E1, F1, G1, A2, B2, C2, D2, E2, F2, B3, C3, D3, E3 and F3. So it is ┣ or ┫, and points north and south.
9. Fitting leaves the elbow at F6 as ┗, ┛ or ┓. Pointing north and west would close a loop through F6, F5, E5 and E6. So it is ┗ or ┓.
10. Fitting leaves the lamp at C7 as ╹, ╺ or ╻. Pointing east would seal off C7 and D7. So it is ╹ or ╻, and doesn't point east or west.
11. Fitting leaves the lamp at D7 as ╺ or ╻. Pointing east would seal off D7 and E7. So it points south: ╻.
12. Fitting leaves the elbow at D9 as ┗, ┏, ┛ or ┓. Pointing south and west would seal off C9, D9 and D10. So it is ┗, ┏ or ┛.
13. Fitting leaves the lamp at D10 as ╹ or ╺. Pointing east would seal off D10 and E10. So it points north: ╹.
14. Fitting leaves the elbow at H4 as ┛ or ┓. Pointing south would close a loop through H4, G4, G5 and H5. So it points north and west: ┛.
