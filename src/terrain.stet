// The map that every grid is laid over: where the land is, and which district each cell is in.
//
// Land cells are numbered in reading order, and a grid has one value for each of those numbers. So
// it has nowhere to keep a value for the sea.
import ./number { Number }

// Rows and columns count from 0 here, and from 1 for the user.
pub data Place { row: Int, column: Int }

Place is Shown {
  fn text(self) -> Text { "row {@row + 1}, column {@column + 1}" }
}

// A district is given by its position in the list of districts.
pub type Ground = sea | land(district: Size?)

pub data District { code: Text, name: Text, cells: List<Size> = [] }

// Unbroken land along a row, from column `first` to column `last`.
pub data Stretch { first: Int, last: Int, first_cell: Size }

pub fn Stretch.cell_at(self, column: Int) -> Size { @first_cell + column - @first }

pub type Terrain {
  pub readonly cell_km: Number,
  pub readonly width: Size,
  pub readonly places: List<Place>,  // for each land cell
  pub readonly rows: List<List<Stretch>>,
  pub readonly districts: List<District>,
}

// The districts start with no cells, and get them from `ground`.
pub fn Terrain.new(
  cell_km: Number,
  ground: [List<Ground>],
  take districts: List<District>,
) -> Terrain {
  require cell_km > 0, not ground.is_empty()

  var places = List<Place>(), rows = List<List<Stretch>>()
  for row, line in ground {
    var stretches = List<Stretch>()
    for column, square in line {
      :land(district) = square else continue
      cell = places.size
      places.push(Place { row, column })
      if district is some(index) { districts[index].cells.push(cell) }
      if column > 0 and line[column - 1] is :land(_) {
        stretches[stretches.size - 1].last = column
      } else {
        stretches.push(Stretch { first: column, last: column, first_cell: cell })
      }
    }

    rows.push(stretches)
  }

  Terrain { cell_km, width: ground[0].size, places, rows, districts }
}

pub fn Terrain.height(self) -> Size { @rows.size }

pub fn Terrain.cell_count(self) -> Size { @places.size }

// The stretches of a row, from the first one that reaches `column` or lies beyond it.
pub fn Terrain.stretches_from(self, row: Int, column: Int) -> [Stretch] {
  if not 0 <= row < @rows.size { return [] }
  @rows[row][@rows[row].partition_point(stretch => stretch.last < column)..]
}

// Returns none at sea and off the map.
pub fn Terrain.cell_at(self, place: Place) -> Size? {
  stretch = try @stretches_from(place.row, place.column).first()
  if stretch.first <= place.column { stretch.cell_at(place.column) } else { none }
}
