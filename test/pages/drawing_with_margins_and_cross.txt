Turn the Wires Home (easy, seed 1)
Turn the tiles until the supply ■ reaches every lamp ○,
with no loose ends and no loops. North is up.

    A   B   C   D   E

1
              ·   ·
2               ○━
          · ╻ · ╻ ·   ·
3           ■  ━╋━  ○━
          ·   · ┃ ·   ·
4               ┃
              · ┃ ·   ·
5              ━┛  ━○
              ·   ·   ·

Hints

1. The lamp at D2 has the border to its north, east and west. So it points south: ╻.
2. The supply at C3 has the border to its north, south and west. So it points east: ╺.
3. The lamp at E3 has the border to its north, east and south. So it points west: ╸.
4. The straight at D4 has the border to its west. So it points north and south: ┃.
5. The elbow at D5 has the border to its south and west. So it points north and east: ┗.
6. The lamp at E5 has the border to its north, east and south. So it points west: ╸.

Solution

    A   B   C   D   E

1
              ·   ·
2               ○
          ·   · ┃ ·   ·
3           ■━━━╋━━━○
          ·   · ┃ ·   ·
4               ┃
              · ┃ ·   ·
5               ┗━━━○
              ·   ·   ·
