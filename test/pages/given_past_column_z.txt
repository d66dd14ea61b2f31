Turn the Wires Home (easy, seed 5)
Turn the tiles until the supply ■ reaches every lamp ○,
with no loose ends and no loops. North is up.
Already turned the right way: Z1, AB1, D2 and AA2.

    A   B   C   D   E   F   G   H   I   J   K   L   M   N   O   P   Q   R   S   T   U   V   W   X   Y   Z   AA  AB
  ·   · ╻ · ╻ · ╻ ·   ·   · ╻ · ╻ ·   · ╻ · ╻ · ╻ ·   · ╻ ·   ·   · ╻ ·   · ╻ ·   · ╻ ·   ·   ·   · ╻ ·   ·   ·   ·
1   ┏━━━┛   ○   ┃  ━┳━━━━━  ○  ━┛   ┏━  ┗━  ┃   ┃  ━┳━  ■━  ┏━  ┏━━━┛   ○━━━┛  ━┳━  ┃  ━━━━━┳━━━━━━━┫  ━○   ○━━━┓
  · ┃ · ╻ ·   · ╹ · ┃ · ╻ · ╻ · ╻ · ┃ · ╻ · ╹ · ┃ · ╹ · ╹ · ┃ · ╹ ·   · ╻ · ╻ · ╹ · ╹ ·   · ┃ ·   · ┃ ·   ·   · ╹ ·
2   ○   ┗━━━━━━━━━━━┻━  ┃   ┃   ┗━━━┛  ━┛   ○━  ┃  ━┓   ○   ┗━  ┏━  ┏━━━┻━  ┗━  ○━  ○  ━━━━━┻━━━○   ┗━━━━━━━━━━━┓
  ·   ·   ·   ·   ·   · ╹ · ╹ ·   ·   ·   ·   · ╹ · ╹ · ╹ ·   · ╹ · ╹ ·   ·   ·   · ╹ ·   ·   ·   ·   ·   ·   · ╹ ·
