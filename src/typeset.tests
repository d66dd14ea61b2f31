type WordSize = Int where 1 <= it <= 20

test "every style is at least 8 points, and has room for its letters in its columns and its band" {
  style = each(Style.all)
  expect style.size * 72 >= 8 * 2540
  expect style.advance * 1000 >= style.size * 602
  expect style.baseline >= style.size and 4 * (style.height - style.baseline) >= style.size
}

test "a paragraph keeps its words, on lines that are as full as the margins allow" (
  style: Style,
  words: List<(WordSize, Bool)>,
) {
  paragraph = (
    ["1."] + words.map(((size, is_tile)) => if is_tile { "┣," } else { "w".repeat(size) })
  ).join(" ")
  lines = wrap(style, paragraph, 3)
  expect lines.map(line => line.text).join(" ") == paragraph
  for at, line in lines {
    used = line.indent + line.text.char_count() + line.text.count("┣")
    expect line.indent == (if at == 0 { 0 } else { 3 }) and used * style.advance <= 18_000
    next = lines.get(at + 1) else break
    expect (used + 1 + columns(next.text.cut(' ').0)) * style.advance > 18_000
  }
}

test "a symbol takes two columns of a line's 105" {
  expect wrap(:body, "{"w".repeat(102)} ┣").size == 1
  expect wrap(:body, "{"w".repeat(103)} ┣").size == 2
}

test "a line is cut into words and symbols, each at its column" {
  line = Line { style: :body, indent: 3, text: "┣, ┻ or ┫. So it is" }
  expect line.runs().map(run => "{run.column} {run.text}")
    == ["3 ┣", "5 ,", "7 ┻", "10 or", "13 ┫", "15 . So it is"]
}
