Turn the Wires Home (medium, seed 3)
Turn the tiles until the supply ■ reaches every lamp ○,
with no loose ends and no loops. North is up.
Already turned the right way: B1, D1, A2 and C3.

    A   B   C   D   E
  ·   ·   ·   ·   · ╻ ·
1  ━○  ━━━━━┓   ┏━  ○
  ·   ·   · ┃ · ┃ ·   ·
2   ┏━  ○━━━┫  ━┛   ○
  · ╹ · ╻ · ┃ ·   · ┃ ·
3  ━┓   ┣━━━■   ┏━  ┣━
  · ╹ · ┃ · ┃ · ┃ · ╹ ·
4   ○━━━┫  ━┫  ━┫  ━○
  ·   · ╹ · ╹ · ╹ ·   ·
5  ━○   ┏━━━○  ━┓  ━○
  ·   · ╹ ·   · ╹ ·   ·

Key hints

Before each hint, and after the last, fit tiles to their neighbors and the border until stuck.

1. Fitting leaves the tee at B4 as ┣ or ┫. Pointing east would close a loop through B4, B3, C3 and C4. So it points north, south and west: ┫.

Solution

    A   B   C   D   E
  ·   ·   ·   ·   ·   ·
1   ○━━━━━━━┓   ┏━━━○
  ·   ·   · ┃ · ┃ ·   ·
2   ┏━━━○   ┣━━━┛   ○
  · ┃ ·   · ┃ ·   · ┃ ·
3   ┗━━━┳━━━■   ┏━━━┫
  ·   · ┃ · ┃ · ┃ · ┃ ·
4   ○━━━┫   ┣━━━┫   ○
  ·   · ┃ · ┃ · ┃ ·   ·
5   ○━━━┛   ○   ┗━━━○
  ·   ·   ·   ·   ·   ·
