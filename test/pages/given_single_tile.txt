Turn the Wires Home (easy, seed 2)
Turn the tiles until the supply ■ reaches every lamp ○,
with no loose ends and no loops. North is up.
Already turned the right way: C1.

    A   B   C   D
  ·   · ╻ ·   · ╻ ·
1   ○━  ┃  ━┳━━━┛
  ·   · ┃ · ┃ · ╻ ·
2   ○   ■   ┗━  ┃
  · ╹ · ╹ ·   · ┃ ·
3   ○  ━━━━━━━  ┗━
  · ╹ ·   ·   ·   ·

Hints

1. The straight at B1 has the border to its north. So it points east and west: ━.
2. The tee at C1 has the border to its north. So it points east, south and west: ┳.
3. The elbow at D1 has the border to its north and east. So it points south and west: ┓.
4. The lamp at A1 has a wire from B1 (hint 1). So it points east: ╺.
5. The supply at B2 has no wire from B1 (hint 1). So it points east and west: ━.
6. The elbow at C2 has a wire from C1 (hint 2) and a wire from B2 (hint 5). So it points north and west: ┛.
7. The straight at D2 has the border to its east. So it points north and south: ┃.
8. The lamp at A2 has a wire from B2 (hint 5). So it points east: ╺.
9. The lamp at A3 has the border to its south and west and no wire from A2 (hint 8). So it points east: ╺.
10. The straight at B3 has the border to its south. So it points east and west: ━.
11. The straight at C3 has the border to its south. So it points east and west: ━.
12. The elbow at D3 has the border to its east and south. So it points north and west: ┛.
