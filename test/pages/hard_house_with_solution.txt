Turn the Wires Home (hard, seed 2)
Turn the tiles until the supply ■ reaches every lamp ○,
with no loose ends and no loops. North is up.

    A   B   C   D   E   F
          · ╻ ·   ·
1           ○  ━○
      ·   ·   · ╻ ·   ·
2       ○━━━┓  ━┻━━━○
  ·   · ╻ · ┃ · ╻ · ╻ ·   ·
3   ○━━━┫   ■━  ┣━  ┣━━━┓
  · ╻ · ┃ · ╹ · ╹ · ┃ · ┃ ·
4   ○   ┣━━━┳━━━┓   ○   ○
  ·   · ┃ · ╹ · ┃ ·   ·   ·
5       ┃  ━○   ┗━  ┏━
      · ╹ ·   · ╻ · ┃ ·
6      ━┓  ━━━  ┃   ┗━
      · ╹ ·   · ╹ ·   ·

Hints

1. The lamp at D1 has the border to its north and east. So it is ╻ or ╸, and doesn't point north or east.
2. The elbow at F3 has the border to its north and east. So it points south and west: ┓.
3. The lamp at F4 has a wire from F3 (hint 2). So it points north: ╹.
4. The straight at B5 has the border to its west. So it points north and south: ┃.
5. The elbow at E5 has the border to its east. So it is ┛ or ┓, and points west but not east.
6. The elbow at D5 has a wire from E5 (hint 5). So it is ┗ or ┏, and points east but not west.
7. The tee at B4 has a wire from B5 (hint 4). So it is ┣, ┫ or ┳, and points south.
8. The elbow at B6 has the border to its south and west. So it points north and east: ┗.
9. The straight at C6 has the border to its south. So it points east and west: ━.
10. The straight at D6 has the border to its south. So it points east and west: ━.
11. The elbow at E6 has the border to its east and south. So it points north and west: ┛.
12. The lamp at C5 has no wire from D5 (hint 6), no wire from C6 (hint 9) and no wire from B5 (hint 4). So it points north: ╹.
13. The elbow at D5 has no wire from D6 (hint 10) and no wire from C5 (hint 12). So it points north and east: ┗.
14. The elbow at E5 has the border to its east and a wire from E6 (hint 11). So it points south and west: ┓.
15. The elbow at D4 has a wire from D5 (hint 13). So it is ┏ or ┓, and points south but not north.
16. The tee at D3 has no wire from D4 (hint 15). So it points north, east and west: ┻.
17. The tee at C4 needs a closer look. Pointing east and west would close a loop through C4, D4, D5, E5, E6, D6, C6, B6, B5 and B4. So it is ┣ or ┫, and points north and south.
18. The lamp at C1 has the border to its north and west. Pointing east would seal off C1 and D1. So it points south: ╻.
19. The lamp at D1 has the border to its north and east and no wire from C1 (hint 18). So it points south: ╻.
20. The elbow at C2 has a wire from C1 (hint 18). So it is ┗ or ┛, and points north but not south.
21. The supply at C3 has no wire from C2 (hint 20). So it points east, south and west: ┳.
22. The tee at B3 has a wire from C3 (hint 21). So it is ┣, ┻ or ┳, and points east.
23. The tee at B4 needs a closer look. Pointing north and east would close a loop through B4, B3, C3 and C4. So it is ┫ or ┳, and points south and west.
24. The lamp at A4 has a wire from B4 (hint 23). So it points east: ╺.
25. The lamp at A3 has the border to its north and west and no wire from A4 (hint 24). So it points east: ╺.
26. The lamp at B2 has the border to its north and west. Pointing east would seal off C1, B2 and C2. So it points south: ╻.
27. The elbow at C2 has no wire from C3 (hint 21) and no wire from B2 (hint 26). So it points north and east: ┗.
28. The tee at D2 has a wire from D1 (hint 19), a wire from D3 (hint 16) and a wire from C2 (hint 27). So it points north, south and west: ┫.
29. The lamp at E2 has the border to its north and east and no wire from D2 (hint 28). So it points south: ╻.
30. The tee at B3 has a wire from B2 (hint 26), a wire from C3 (hint 21) and a wire from A3 (hint 25). So it points north, east and west: ┻.
31. The tee at E3 has a wire from E2 (hint 29), a wire from F3 (hint 2) and a wire from D3 (hint 16). So it points north, east and west: ┻.
32. The tee at B4 has no wire from B3 (hint 30). So it points east, south and west: ┳.
33. The lamp at E4 has no wire from E3 (hint 31), no wire from F4 (hint 3) and no wire from E5 (hint 14). So it points west: ╸.
34. The tee at C4 has a wire from C3 (hint 21), a wire from C5 (hint 12) and a wire from B4 (hint 32). So it points north, south and west: ┫.
35. The elbow at D4 has a wire from D5 (hint 13) and no wire from C4 (hint 34). So it points east and south: ┏.

Solution

    A   B   C   D   E   F
          ·   ·   ·
1           ○   ○
      ·   · ┃ · ┃ ·   ·
2       ○   ┗━━━┫   ○
  ·   · ┃ ·   · ┃ · ┃ ·   ·
3   ○━━━┻━━━■━━━┻━━━┻━━━┓
  ·   ·   · ┃ ·   ·   · ┃ ·
4   ○━━━┳━━━┫   ┏━━━○   ○
  ·   · ┃ · ┃ · ┃ ·   ·   ·
5       ┃   ○   ┗━━━┓
      · ┃ ·   ·   · ┃ ·
6       ┗━━━━━━━━━━━┛
      ·   ·   ·   ·   ·
