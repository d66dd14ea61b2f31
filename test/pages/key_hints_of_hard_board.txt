Turn the Wires Home (hard, seed 4)
Turn the tiles until the supply ■ reaches every lamp ○,
with no loose ends and no loops. North is up.

    A   B   C   D   E
  ·   · ╻ ·   ·   · ╻ ·
1  ━┓  ━┻━━━━━  ┏━  ○
  · ┃ ·   ·   · ╹ ·   ·
2   ○  ━━━━━○  ━━━━━━━
  ·   · ╻ ·   ·   · ╻ ·
3   ○━━━┻━━━■━━━┳━  ┣━
  · ╻ ·   · ╹ · ╹ · ┃ ·
4   ○  ━┳━━━┳━━━┓   ┃
  ·   · ╹ · ╹ · ┃ · ┃ ·
5   ○━  ┏━━━○   ○   ○
  ·   · ╹ ·   ·   ·   ·

Key hints

Before each hint, and after the last, fit tiles to their neighbors and the border until stuck.

1. Fitting leaves the supply at C3 as ┣, ┻ or ┫. Pointing east and west would close a loop through C3, D3, D2, D1, C1, B1, B2 and B3. So it is ┣ or ┫, and points north and south.
2. Fitting leaves the lamp at A3 as ╺ or ╻. Pointing south would seal off A3 and A4. So it points east: ╺.
3. Fitting leaves the lamp at A4 as ╺ or ╻. Pointing south would seal off A4 and A5. So it points east: ╺.
4. Fitting leaves the lamp at C5 as ╹ or ╺. Pointing east would seal off C5 and D5. So it points north: ╹.
