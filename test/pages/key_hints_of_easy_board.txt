Turn the Wires Home (easy, seed 1)
Turn the tiles until the supply ■ reaches every lamp ○,
with no loose ends and no loops. North is up.

    A   B   C   D   E   F   G
  · ╻ · ╻ ·   ·   · ╻ ·
1  ━┛   ┃  ━━━━━━━━━┛
  ·   · ┃ ·   ·   ·   · ╻ ·   ·
2  ━━━━━┛   ○  ━■  ━┳━━━┛   ○
  · ╻ ·   · ┃ ·   · ┃ · ╻ · ┃ ·
3   ┗━━━┳━━━┛   ○  ━┫  ━┛  ━┛
  ·   · ╹ ·   · ┃ · ╹ · ╻ ·   ·
4          ━○   ○  ━┳━  ┃  ━┓
          ·   ·   · ╹ · ╹ · ╹ ·

Key hints

Fitting tiles to their neighbors and the border solves this board.
