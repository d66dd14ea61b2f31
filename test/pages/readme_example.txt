Turn the Wires Home (medium, seed 2)
Turn the tiles until the supply ■ reaches every lamp ○,
with no loose ends and no loops. North is up.

    A   B   C   D
  ·   · ╻ · ╻ · ╻ ·
1  ━○  ━┛  ━┻━  ○
  ·   · ╻ · ╻ ·   ·
2  ━┳━━━■━━━┻━  ┏━
  · ╹ ·   ·   · ╹ ·
3   ○━━━○  ━○  ━○
  ·   ·   ·   ·   ·

Hints

1. The tee at C1 has the border to its north. So it points east, south and west: ┳.
2. The lamp at D1 has a wire from C1 (hint 1). So it points west: ╸.
3. The elbow at B1 has the border to its north and a wire from C1 (hint 1). So it points east and south: ┏.
4. The lamp at A1 has the border to its north and west and no wire from B1 (hint 3). So it points south: ╻.
5. The tee at A2 has the border to its west. So it points north, east and south: ┣.
6. The elbow at D2 has the border to its east and no wire from D1 (hint 2). So it points south and west: ┓.
7. The tee at C2 has a wire from C1 (hint 1) and a wire from D2 (hint 6). So it is ┣ or ┻, and points north and east.
8. The lamp at A3 has a wire from A2 (hint 5). So it points north: ╹.
9. The lamp at D3 has a wire from D2 (hint 6). So it points north: ╹.
10. The supply at B2 needs a closer look. Pointing east would close a loop through B2, B1, C1 and C2. So it points north, south and west: ┫.
11. The tee at C2 has no wire from B2 (hint 10). So it points north, east and south: ┣.
12. The lamp at B3 has a wire from B2 (hint 10). So it points north: ╹.
13. The lamp at C3 has the border to its south, no wire from D3 (hint 9) and no wire from B3 (hint 12). So it points north: ╹.

Solution

    A   B   C   D
  ·   ·   ·   ·   ·
1   ○   ┏━━━┳━━━○
  · ┃ · ┃ · ┃ ·   ·
2   ┣━━━■   ┣━━━┓
  · ┃ · ┃ · ┃ · ┃ ·
3   ○   ○   ○   ○
  ·   ·   ·   ·   ·
