// A seed has to give the page that the untuned maker in src/reference does.
import server/scenarios { run_command }
import ../grid { Length }
import ../main { with_tool }
import ../outline { Shape }
import ../reference/outline as reference_outline
import ../reference/page as reference
import ../samples { Magazine }
import ../solver { Difficulty }

fn expect_reference_page(
  shape: Shape,
  width: Length,
  height: Length,
  level: Difficulty,
  seed: u64,
) {
  outline = reference_outline.Outline.of_shape(shape, width, height)
  expected = reference.page(outline, level, seed) else ""
  arguments = "-o {shape} -w {width} --height {height} -d {level} -s {seed} --solution"
  with_tool(() => { expect run_command(arguments).stdout == expected })
}

test "a magazine's page is the reference's" (
  shape: Shape,
  width: Magazine,
  height: Magazine,
  level: Difficulty,
  seed: u64,
) with scenarios {
  expect_reference_page(shape, width, height, level, seed)
}

test "so is a wide, tall or large one" with scenarios {
  set_time_limit(120s)
  (shape, width, height) = each((Shape.rectangle, 710, 4), (:frame, 6, 300), (:oval, 140, 110))
  expect_reference_page(shape, width, height, each(Difficulty.all), 1)
}
