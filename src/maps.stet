// Draws layers as text maps.
import unicode
import ./evaluation { Layer }
import ./number { Places }
import ./terrain { Place, Terrain }

// Lays out rows of symbols in columns, with the numbers of the rows and columns around them.
pub fn lay_out(corner: Place, rows: [List<Text>]) -> Text {
  width = rows[0].size
  var symbol_width = 1
  for row in rows {
    for symbol in row { symbol_width = max(symbol_width, symbol.char_count()) }
  }

  margin = "{corner.row + rows.size}".size
  has_room_for_all = "{corner.column + width}".size <= symbol_width
  var text = ""
  for index in 0..width {
    column = corner.column + index + 1
    room = margin + (index + 1) * (symbol_width + 1) - text.size
    if (has_room_for_all or column == 1 or column % 5 == 0) and "{column}".size < room {
      text.add("{column}".pad_start(room))
    }
  }

  text.add("\n")
  for index, row in rows {
    text.add("{corner.row + index + 1}".pad_start(margin))
    for symbol in row { text.add(symbol.pad_start(symbol_width + 1)) }
    text.add("\n")
  }

  text
}

// Draws the whole map, with a symbol for each land cell.
pub fn draw(land: Terrain, symbol_at: fn(Size) -> Text) -> Text {
  var rows = List.filled(land.height(), List<Text>.filled(land.width, "~"))
  for cell, place in land.places { rows[place.row][place.column] = symbol_at(cell) }
  lay_out(Place { row: 0, column: 0 }, rows)
}

pub fn symbol(layer: Layer, cell: Size, places: Places) -> Text {
  match layer {
    :numbers(values) => values[cell].map(value => number.rounded_text(value, places)) else "?"
    :mask(values) => values[cell].symbol
    :patches(found) => found.label(cell).map(label => "{label}") else found.mask[cell].symbol
  }
}

pub fn legend(layer: Layer) -> Str {
  match layer {
    :numbers(_) => "? missing  ~ sea"
    :mask(_) => "# yes  . no  ? unknown  ~ sea"
    :patches(_) => "1, 2, ... a patch  . none  ? unknown  ~ sea"
  }
}

pub fn of_layer(land: Terrain, layer: Layer, places: Places) -> Text {
  draw(land, cell => symbol(layer, cell, places)) + "{legend(layer)}\n"
}

pub fn of_districts(land: Terrain) -> Text {
  var codes = List<Text>.filled(land.cell_count(), "."), key = List<List<Text>>()
  for district in land.districts {
    for cell in district.cells { codes[cell] = district.code }
    key.push([district.code, district.name, number.cells_text(district.cells.size)])
  }

  map = draw(land, cell => codes[cell])
  "{map}. no district  ~ sea\n\n{unicode.format_table(key, [:left, :left, :right])}"
}
