// Splits a forecast file into its sections, and leaves out its comments and blank lines.
part of forecast

type Line { number: Int, text: Str }

fn Line.mistake(self, message: Str) -> Mistake { Mistake { line: @number, message } }

fn Line.words(self, width: Size) -> List<Str> {
  words = @text.words().list()
  if words.size != width {
    fail @mistake("this row has {number.cells_text(words.size)}, but the map has {width}")
  }

  words
}

type Keyword = cell | missing | district | step | map | grid | hour

// A grid's row can begin with any other word, as a marker or at sea.
fn is_reserved(word: Str) -> Bool { word is "grid" | "hour" }

// A line that starts with a keyword, and the rows below it.
type Section { keyword: Keyword, heading: Line, arguments: List<Str>, rows: List<Line> }

// The sections up to any line that's neither a heading nor a row. `stray` is that line, and the
// word that it begins with.
type Outline { sections: List<Section>, stray: (Line, Str)? = none }

// A `#` inside a word is part of that word, as in -1.#IND.
fn without_comment(line: Str) -> Str {
  var from = 0
  while line[from..].find('#') is some(offset) {
    at = from + offset
    if at == 0 or line[at - 1].is_space() { return line[..at] }
    from = at + 1
  }

  line
}

// The sections so far, and how many rows a grid should have.
type Splitter { sections: List<Section> = [], map_height: Size = 0 }

fn Splitter.is_row_due(self) -> Bool {
  @sections.last() is some(open) and open.keyword is :grid and open.rows.size < @map_height
}

// Returns none unless a line that begins with this word is a heading.
fn Splitter.keyword_of(self, word: Str) -> Keyword? {
  keyword = try Keyword.from_name(word)
  if is_reserved(word) or not @is_row_due() { keyword } else { none }
}

// Returns false if there's no map or grid for the row to go in.
fn Splitter.add_row(edit self, line: Line) -> Bool {
  from line

  edit open = @sections.last() else return false
  if open.keyword is not (:map | :grid) { return false }
  open.rows.push(line)
  if open.keyword is :map { @map_height = open.rows.size }
  true
}

fn split_sections(text: Str) -> Outline {
  var splitter = Splitter {}
  for index, whole_line in text.trim_prefix("\u{feff}").lines() {
    line = Line { number: index + 1, text: without_comment(whole_line) }
    word = line.text.words().first() else continue
    if splitter.keyword_of(word) is some(keyword) {
      arguments = copy line.text.words().list()[1..]
      splitter.sections.push(Section { keyword, heading: line, arguments, rows: [] })
    } else if not splitter.add_row(line) {
      return Outline { sections: splitter.sections, stray: (line, word) }
    }
  }

  Outline { sections: splitter.sections }
}
