Turn the Wires Home (hard, seed 3)
Turn the tiles until the supply ■ reaches every lamp ○,
with no loose ends and no loops. North is up.
Already turned the right way: C4.

    A   B   C   D   E   F
  · ╻ · ╻ ·   ·   ·   ·   ·
1   ○  ━┛   ┏━  ○   ○━  ○━
  ·   · ╻ · ┃ · ╹ ·   · ╻ ·
2   ○  ━┫   ┣━  ○  ━┳━━━┛
  · ┃ · ┃ · ┃ · ┃ · ┃ ·   ·
3   ┗━  ┣━━━■  ━┻━━━┫   ┏━
  · ╻ · ┃ · ┃ ·   · ╹ · ┃ ·
4  ━┛  ━┫  ━┫  ━┓   ○   ┃
  · ╻ · ┃ · ┃ · ┃ · ╹ · ╹ ·
5   ┃   ○   ┗━━━┫   ┏━  ○
  · ╹ ·   ·   · ╹ · ╹ · ╹ ·
6  ━┓  ━━━━━○   ○   ┏━  ○━
  · ╹ ·   ·   · ╹ · ╹ ·   ·

Key hints

Before each hint, and after the last, fit tiles to their neighbors and the border until stuck.

1. Fitting leaves the supply at C3 as ┣, ┫ or ┳. Pointing north and west would close a loop through C3, C2, B2 and B3. So it is ┣ or ┳, and points east and south.
2. Fitting leaves the elbow at D4 as ┗ or ┏. Pointing east and south would seal off D4, E4, D5, E5, D6, E6 and F6. So it points north and east: ┗.

Solution

    A   B   C   D   E   F
  ·   ·   ·   ·   ·   ·   ·
1   ○━━━┓   ┏━━━○   ○   ○
  ·   · ┃ · ┃ ·   · ┃ · ┃ ·
2   ○   ┣━━━┻━━━○   ┣━━━┛
  · ┃ · ┃ ·   ·   · ┃ ·   ·
3   ┗━━━┻━━━■━━━┳━━━┻━━━┓
  ·   ·   · ┃ · ┃ ·   · ┃ ·
4   ┏━━━┳━━━┫   ┗━━━○   ┃
  · ┃ · ┃ · ┃ ·   ·   · ┃ ·
5   ┃   ○   ┗━━━┳━━━┓   ○
  · ┃ ·   ·   · ┃ · ┃ ·   ·
6   ┗━━━━━━━○   ○   ┗━━━○
  ·   ·   ·   ·   ·   ·   ·
