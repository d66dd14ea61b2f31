Turn the Wires Home (easy, seed 1)
Turn the tiles until the supply ■ reaches every lamp ○,
with no loose ends and no loops. North is up.
Already turned the right way: E1 and G4.

    A   B   C   D   E   F   G
  · ╻ · ╻ ·   ·   ·   ·
1  ━┛   ┃  ━━━━━━━━━┓
  ·   · ┃ ·   ·   · ╹ · ╻ ·   ·
2  ━━━━━┛   ○  ━■  ━┳━━━┛   ○
  · ╻ ·   · ┃ ·   · ┃ · ╻ · ┃ ·
3   ┗━━━┳━━━┛   ○  ━┫  ━┛  ━┛
  ·   · ╹ ·   · ┃ · ╹ · ╻ · ╻ ·
4          ━○   ○  ━┳━  ┃  ━┛
          ·   ·   · ╹ · ╹ ·   ·

Hints

1. The elbow at A1 has the border to its north and west. So it points east and south: ┏.
2. The straight at B1 has the border to its north. So it points east and west: ━.
