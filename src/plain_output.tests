// What the commands should print for a sample, with one space between words and no blank lines.
import ./plain_model { Kind, Values }
import ./samples { Sample, decimal_text }

pub fn squeezed(printed: Str) -> List<Text> {
  printed.lines().map(line => line.words().list().join(" ")).filter(line => not line.is_empty())
}

fn drawing(sample: Sample, word: fn(Size) -> Text) -> List<Text> {
  var lines: List<Text> = [List.filled_by(sample.width, column => "{column + 1}").join(" ")]
  for index, row in sample.rows(word) { lines.push("{index + 1} {row}") }
  lines
}

fn layer_lines(sample: Sample, kind: Kind, values: Values) -> List<Text> {
  var first_cells = List<Size?>()
  map = drawing(sample, cell => {
    value = values[cell] else return Text("?")
    if kind is :number { return decimal_text(value, 9) }
    if value == 0 { return Text(".") }
    if kind is :condition { return Text("#") }
    first_cell = sample.world.patch(cell, values, 0).min()
    first_cells.push_unique(first_cell)
    "{(first_cells.find(first_cell) else panic("it was just added")) + 1}"
  })

  legend: Text = match kind {
    :number => "? missing ~ sea"
    :condition => "# yes . no ? unknown ~ sea"
    :patches => "1, 2, ... a patch . none ? unknown ~ sea"
  }

  map + [legend]
}

// For `map` with every name, and nine places.
pub fn maps(sample: Sample) -> List<Text> {
  var lines = List<Text>()
  for index, hour in sample.hours {
    for formula in sample.formulas {
      definition = if formula.text == formula.name { "" } else { " = {formula.text}" }
      lines.push("Hour {hour}: {formula.name}{definition}")
      lines.append(layer_lines(sample, formula.kind, formula.values[index]))
    }
  }

  lines
}
