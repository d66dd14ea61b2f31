Turn the Wires Home (medium, seed 2)
Turn the tiles until the supply ■ reaches every lamp ○,
with no loose ends and no loops. North is up.

    A   B   C   D   E   F   G   H   I
  ·   · ╻ · ╻ ·   · ╻ · ╻ ·   · ╻ ·   ·
1  ━┓   ┃   ┃  ━━━  ┃   ┃  ━━━━━┫  ━┓
  · ┃ · ┃ · ┃ · ╻ · ┃ · ╹ ·   · ┃ · ┃ ·
2  ━┫  ━┛  ━┛   ┣━  ○   ○  ━━━  ┗━  ┃
  · ┃ · ╻ ·   · ┃ ·   · ┃ ·   · ╻ · ┃ ·
3   ┃  ━┛   ┏━━━┛   ■━  ○  ━┳━  ○   ┃
  · ┃ ·   · ╹ ·   ·   ·   · ┃ ·   · ╹ ·
4  ━┫  ━━━  ┏━              ┃  ━○  ━━━
  · ╹ · ╻ · ┃ ·           · ┃ · ╻ · ╻ ·
5  ━┓   ○   ┃               ┗━━━┻━  ○
  · ╹ ·   · ╹ ·           · ╻ ·   ·   ·
6  ━┓  ━○  ━━━              ○  ━┳━━━┓
  · ╹ ·   · ╻ · ╻ · ╻ ·   ·   · ┃ · ╹ ·
7  ━━━━━○  ━┻━  ┗━  ┗━  ○━  ○  ━┫  ━┓
  · ╻ · ╻ · ╻ ·   ·   ·   · ╹ · ╹ · ╹ ·
8  ━┛  ━┻━━━┻━━━┳━━━┳━━━━━━━━━━━┳━━━┓
  ·   ·   · ╻ · ╹ · ┃ ·   · ╻ · ╹ · ┃ ·
9   ○━  ┏━━━┛  ━━━  ┃   ○   ○  ━━━━━┛
  ·   · ╹ ·   ·   · ╹ · ╹ ·   ·   ·   ·

Key hints

Before each hint, and after the last, fit tiles to their neighbors and the border until stuck.

1. Fitting leaves the elbow at D7 as ┏ or ┓. Pointing east would close a loop through D7, D8, E8 and E7. So it points south and west: ┓.

Solution

    A   B   C   D   E   F   G   H   I
  ·   ·   ·   ·   ·   ·   ·   ·   ·   ·
1   ┏━━━━━━━━━━━━━━━━━━━━━━━━━━━┳━━━┓
  · ┃ ·   ·   ·   ·   ·   ·   · ┃ · ┃ ·
2   ┣━━━┓   ┏━━━┳━━━○   ○━━━━━━━┛   ┃
  · ┃ · ┃ · ┃ · ┃ ·   ·   ·   ·   · ┃ ·
3   ┃   ┗━━━┛   ┗━━━■   ○━━━┳━━━○   ┃
  · ┃ ·   ·   ·   ·   ·   · ┃ ·   · ┃ ·
4   ┣━━━━━━━┓               ┃   ○   ┃
  · ┃ ·   · ┃ ·           · ┃ · ┃ · ┃ ·
5   ┗━━━○   ┃               ┗━━━┫   ○
  ·   ·   · ┃ ·           ·   · ┃ ·   ·
6   ┏━━━○   ┃               ○━━━┻━━━┓
  · ┃ ·   · ┃ ·   ·   ·   ·   ·   · ┃ ·
7   ┃   ○━━━┻━━━┓   ┏━━━○   ○━━━┳━━━┛
  · ┃ ·   ·   · ┃ · ┃ ·   ·   · ┃ ·   ·
8   ┗━━━┳━━━┳━━━┻━━━┻━━━━━━━━━━━┻━━━┓
  ·   · ┃ · ┃ ·   ·   ·   ·   ·   · ┃ ·
9   ○━━━┛   ┗━━━━━━━━━━━○   ○━━━━━━━┛
  ·   ·   ·   ·   ·   ·   ·   ·   ·   ·
