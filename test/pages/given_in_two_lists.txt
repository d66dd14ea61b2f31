Turn the Wires Home (hard, seed 3)
Turn the tiles until the supply ■ reaches every lamp ○,
with no loose ends and no loops. North is up.
Already turned the right way: C1, A4 and E7.

    A   B   C   D   E   F   G
          ·   · ╻ · ╻ ·
1           ┏━  ┃   ○
      ·   · ╹ · ┃ ·   · ╻ ·
2      ━┓  ━┓   ○   ○   ○
  ·   · ┃ · ┃ · ╻ · ┃ · ╻ ·   ·
3   ┏━  ┣━━━┻━━━┻━  ┣━  ┣━  ○━
  · ┃ · ┃ ·   · ╻ · ┃ · ┃ · ╻ ·
4   ○   ┗━━━┳━  ■━  ┃  ━┻━━━┛
  ·   ·   · ╹ ·   · ╹ ·   · ╻ ·
5   ○━━━┳━━━○  ━┳━  ○━  ○   ○
  ·   · ╹ · ╻ · ┃ · ╻ · ┃ ·   ·
6      ━┓  ━┻━━━┛  ━┛   ○
      · ╹ ·   · ╻ · ╻ ·   ·
7           ┏━  ┃  ━┛
          · ╹ · ╹ ·   ·

Key hints

Before each hint, and after the last, fit tiles to their neighbors and the border until stuck.

1. Fitting leaves the lamp at D2 as ╺ or ╻. Pointing east would seal off D2 and E2. So it points south: ╻.
2. Fitting leaves the lamp at E2 as ╺ or ╻. Pointing east would seal off E2 and F2. So it points south: ╻.
3. Fitting leaves the lamp at E5 as ╹, ╺ or ╸. Pointing east would seal off E5 and F5. So it is ╹ or ╸, and doesn't point east or south.
4. Fitting leaves the lamp at F5 as ╹, ╺ or ╻. Pointing east would seal off F5 and G5. So it is ╹ or ╻, and doesn't point east or west.
5. Fitting leaves the tee at F4 as ┣, ┻ or ┳. Pointing north and south would seal off F2, F3, G3, F4, G4, F5 and G5. So it is ┻ or ┳, and points east and west.
