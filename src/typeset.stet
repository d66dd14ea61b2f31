// Breaks text into lines for a printed page. Lengths are in hundredths of a millimeter.
//
// The page can't bring a font along, so it asks for a fixed-width one. Those that it names all have
// letters of 0.6 to 0.603 times their size, so a line's width is known whichever the printer has.

// An upright A4 page.
pub const page_width = 21_000
pub const page_height = 29_700
pub const margin = 1500
pub const text_width = page_width - 2 * margin

// A line has a band of the page to itself, with any space that sets it off. Its letters stand at
// `baseline` below the band's top, and each takes a column of `advance`.
pub table Style | size: Int | advance: Int | height: Int | baseline: Int | weight: Str {
  title         | 500       | 302          | 750         | 500           | "bold"
  instruction   | 320       | 193          | 420         | 320           | "normal"
  heading       | 355       | 214          | 750         | 610           | "bold"
  preface       | 283       | 171          | 480         | 283           | "normal"
  body          | 283       | 171          | 355         | 283           | "normal"
}

// `indent` is in columns.
pub data Line { style: Style, indent: u8, text: Text }

// Any character beyond ASCII is a symbol, which is drawn in two columns and not set in the font.
// svg.stet can only draw the tiles, the lamp and the supply, so a page's text may have no other.
pub fn is_symbol(character: Char) -> Bool { character.utf8_size() > 1 }
pub const symbol_columns = 2

pub fn columns(text: Str) -> Int {
  text.char_list().sum(character => if is_symbol(character) { symbol_columns } else { 1 })
}

pub fn Line.width(self) -> Int { (@indent + columns(@text)) * @style.advance }

// The lines' text, with a space for each break.
spec fn read_out(lines: [Line]) -> [u8] {
  last = lines.last() else return []
  if lines.size == 1 { return last.text.bytes }
  read_out(lines[..lines.size - 1]) + [' '] + last.text.bytes
}

// Breaks a paragraph at spaces, and indents each line but the first.
pub fn wrap(style: Style, paragraph: Str, indent: u8 = 0) -> List<Line> {
  claim every line in result { line.width() <= 18_000 }
  claim read_out(result) == paragraph.bytes

  var lines = List<Line>()
  words = paragraph.split(' ').list()
  for at, word in words {
    invariant (lines.size == 0) == (at == 0)
    invariant read_out(lines) == words[..at].map(done => done.bytes).join(" ".bytes)

    if lines.last() is some(last) {
      longer = Line { ..last, text: "{last.text} {word}" }
      if longer.width() <= text_width {
        lines[lines.size - 1] = longer
        continue
      }
    }

    line = Line { style, indent: if lines.is_empty() { 0 } else { indent }, text: word }
    if line.width() > text_width { panic("a word is wider than the page") }
    lines.push(line)
  }

  prove words.map(word => word.bytes) == paragraph.bytes.parts(' ')
  lines
}

// Part of a line, which has either only symbols or none.
pub data Run { column: Int, text: Text }

// The spaces around a symbol are in no run, since a viewer would drop them.
pub fn Line.runs(self) -> List<Run> {
  var runs = List<Run>(), column = Int(@indent)
  characters = @text.char_list()
  for chunk in characters.chunks_by(character => is_symbol(character)) {
    var text = ""
    for character in chunk { text.push_char(character) }
    if not text.is_blank() {
      runs.push(Run { column: column + text.size - text.trim_start().size, text: text.trim() })
    }

    column += columns(text)
  }

  runs
}
