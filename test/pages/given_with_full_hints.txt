Turn the Wires Home (hard, seed 6)
Turn the tiles until the supply ■ reaches every lamp ○,
with no loose ends and no loops. North is up.
Already turned the right way: D4.

    A   B   C   D   E
  · ╻ ·   ·   ·   ·   ·
1   ○  ━┓   ○━━━┓  ━○
  ·   · ┃ · ╻ · ╹ · ╻ ·
2  ━○  ━┛  ━┫  ━┳━━━┛
  · ╻ ·   · ┃ · ┃ ·   ·
3  ━┛  ━┳━━━■   ┣━━━┓
  ·   · ┃ · ┃ · ┃ · ╹ ·
4   ┏━━━┫  ━┛  ━┫  ━○
  · ╹ · ╹ ·   · ┃ ·   ·
5   ○━  ○━━━○  ━┛   ○━
  ·   ·   ·   ·   ·   ·

Hints

1. The elbow at B1 has the border to its north. So it is ┏ or ┓, and points south but not north.
2. The elbow at B2 has a wire from B1 (hint 1). So it is ┗ or ┛, and points north but not south.
3. The tee at B3 has no wire from B2 (hint 2). So it points east, south and west: ┳.
4. The elbow at A4 has the border to its west. So it is ┗ or ┏, and points east but not west.
5. The tee at B4 has a wire from B3 (hint 3) and a wire from A4 (hint 4). So it is ┻ or ┫, and points north and west.
6. The lamp at E5 has the border to its east and south. So it is ╹ or ╸, and doesn't point east or south.
7. The elbow at A3 has the border to its west. Pointing south would close a loop through A3, B3, B4 and A4. So it points north and east: ┗.
8. The lamp at A2 has a wire from A3 (hint 7). So it points south: ╻.
9. The elbow at B2 has no wire from B3 (hint 3) and no wire from A2 (hint 8). So it points north and east: ┗.
10. The lamp at A1 has the border to its north and west and no wire from A2 (hint 8). So it points east: ╺.
11. The elbow at B1 has the border to its north and a wire from A1 (hint 10). So it points south and west: ┓.
12. The elbow at A4 has the border to its west and no wire from A3 (hint 7). So it points east and south: ┏.
13. The lamp at A5 has a wire from A4 (hint 12). So it points north: ╹.
14. The lamp at E4 has the border to its east. Pointing south would seal off E4 and E5. So it is ╹ or ╸, and doesn't point east or south.
15. The lamp at E5 has the border to its east and south and no wire from E4 (hint 14). So it points west: ╸.
16. The elbow at D5 has the border to its south and a wire from E5 (hint 15). So it points north and east: ┗.
17. The lamp at C5 has the border to its south and no wire from D5 (hint 16). So it is ╹ or ╸, and doesn't point east or south.
18. The lamp at B5 has the border to its south and no wire from A5 (hint 13). Pointing east would seal off B5 and C5. So it points north: ╹.
19. The tee at B4 has a wire from B3 (hint 3), a wire from B5 (hint 18) and a wire from A4 (hint 12). So it points north, south and west: ┫.
20. The elbow at C4 has no wire from B4 (hint 19). So it is ┗ or ┏, and points east but not west.
21. The tee at D4 has a wire from D5 (hint 16) and a wire from C4 (hint 20). So it is ┫ or ┳, and points south and west.
22. The lamp at C5 has the border to its south, no wire from D5 (hint 16) and no wire from B5 (hint 18). So it points north: ╹.
23. The elbow at C4 has a wire from C5 (hint 22) and no wire from B4 (hint 19). So it points east and south: ┏.
24. The supply at C3 has no wire from C4 (hint 23). So it points north, east and west: ┻.
25. The lamp at E4 has the border to its east and no wire from E5 (hint 15). Pointing west would seal off C4, D4, E4, C5, D5 and E5. So it points north: ╹.
26. The elbow at E3 has the border to its east and a wire from E4 (hint 25). So it points south and west: ┓.
27. The elbow at E2 has the border to its east and no wire from E3 (hint 26). So it points north and west: ┛.
28. The lamp at E1 has a wire from E2 (hint 27). So it points south: ╻.
29. The elbow at D1 has the border to its north and no wire from E1 (hint 28). So it points south and west: ┓.
30. The lamp at C1 has a wire from D1 (hint 29). So it points east: ╺.
31. The tee at C2 has no wire from C1 (hint 30). So it points east, south and west: ┳.
32. The tee at D2 has a wire from D1 (hint 29), a wire from E2 (hint 27) and a wire from C2 (hint 31). So it points north, east and west: ┻.
33. The tee at D3 has no wire from D2 (hint 32). So it points east, south and west: ┳.
34. The tee at D4 has no wire from E4 (hint 25). So it points north, south and west: ┫.
