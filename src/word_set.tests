// A word that the set lost would never be narrowed again, and its board would seem harder than it
// is.
const capacity = 300
const row = 70

type Position = Int where row <= it < capacity - row
type Change = add(Position) | add_around(Position, [Bool; 4]) | fill(Position, Position) | pop

test "a word set agrees with a plain one" (changes: List<Change>) {
  var set = WordSet(capacity), model = List<Int>()
  for change in changes {
    match change {
      :add(at) => {
        set.add(at)
        model.push_unique(at)
      }
      :add_around(at, sides) => {
        set.add_around(at, row, sides)
        for side, next in [at - row, at + 1, at + row, at - 1] {
          if sides[side] { model.push_unique(next) }
        }
      }
      :fill(one, other) => {
        set.fill(min(one, other), max(one, other))
        model = List.filled_by((one - other).abs(), at => min(one, other) + at)
      }
      :pop => {
        first = model.min()
        expect set.pop_first() == first
        model.retain(at => at != first)
      }
    }
  }

  for at in model.sorted() { expect set.pop_first() == at }
  expect set.pop_first() is none
}
