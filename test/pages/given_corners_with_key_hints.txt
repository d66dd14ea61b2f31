Turn the Wires Home (hard, seed 1)
Turn the tiles until the supply ■ reaches every lamp ○,
with no loose ends and no loops. North is up.
Already turned the right way: A1 and F6.

    A   B   C   D   E   F
  ·   ·   · ╻ · ╻ ·   · ╻ ·
1   ┏━━━○   ○  ━┛  ━○   ○
  · ┃ ·   ·   · ╻ ·   ·   ·
2   ┃  ━┓  ━┳━━━┛   ○  ━━━
  · ┃ · ┃ · ╹ · ╻ · ┃ · ╻ ·
3   ┣━━━┻━━━■  ━┛  ━┫  ━┛
  · ╹ ·   · ┃ ·   · ┃ ·   ·
4   ○   ○━  ┣━━━┳━  ┣━━━○
  · ╹ · ╻ · ┃ · ┃ · ┃ ·   ·
5  ━○   ○  ━┻━  ┣━━━┫   ○
  ·   · ╻ · ╻ · ╹ · ╹ · ┃ ·
6  ━┓   ┃   ┗━  ○━━━┓  ━┛
  · ╹ · ╹ ·   ·   · ╹ ·   ·

Key hints

Before each hint, and after the last, fit tiles to their neighbors and the border until stuck.

1. Fitting leaves the tee at D4 as ┣, ┻ or ┫. Pointing east and south would close a loop through D4, E4, E5 and D5. So it is ┻ or ┫, and points north and west.
2. Fitting leaves the supply at C3 as ┗, ┏, ┛ or ┓. Pointing north and west would close a loop through C3, C2, B2 and B3. So it is ┗, ┏ or ┓.
3. Fitting leaves the supply at C3 as ┗, ┏ or ┓. Pointing east and south would close a loop through C3, D3, D4 and C4. So it is ┗ or ┓.
4. Fitting leaves the lamp at E1 as ╻ or ╸. Pointing south would seal off E1 and E2. So it points west: ╸.
5. Fitting leaves the lamp at E2 as ╻ or ╸. Pointing west would seal off D1, E1, D2 and E2. So it points south: ╻.
6. Fitting leaves the tee at C4 as ┣ or ┻. Pointing south would close a loop through C4, D4, E4, E5, D5 and C5. So it points north, east and west: ┻.
