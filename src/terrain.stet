// The map that every grid is laid over: where the land is, and which district each cell is in.
//
// Land cells are numbered in reading order, and a grid has one value for each of those numbers. So
// it has nowhere to keep a value for the sea.
import ./number { Number }

// Rows and columns count from 0 here, and from 1 for the user.
pub data Place { row: Int, column: Int }

Place is Shown {
  fn text(self) -> Text { "row {@row + 1}, column {@column + 1}" }
}

// A district is given by its position in the list of districts.
pub type Ground = sea | land(district: Size?)

pub data District { code: Text, name: Text, cells: List<Size> = [] }

// Unbroken land along a row, from column `first` to column `last`.
pub data Stretch { first: Int, last: Int, first_cell: Size }

pub fn Stretch.cell_at(self, column: Int) -> Size { @first_cell + column - @first }

pub spec fn Stretch.has(self, column: Int) -> Bool { @first <= column <= @last }

// Whether the stretches of a row are in order with sea between them, and lead to the right cells.
pub spec fn is_row_of(stretches: [Stretch], row: Int, places: [Place]) -> Bool {
  (every stretch in stretches {
    0 <= stretch.first <= stretch.last
      and stretch.first_cell + stretch.last - stretch.first < places.size
      and every cell in stretch.first_cell..stretch.first_cell + stretch.last - stretch.first + 1 {
        places[cell].row == row and places[cell].column == stretch.first + cell - stretch.first_cell
      }
  })
    and every right in 0..stretches.size {
      every left in 0..right { stretches[left].last + 1 < stretches[right].first }
    }
}

pub spec fn leads_to(stretches: [Stretch], column: Int, cell: Int) -> Bool {
  any stretch in stretches {
    stretch.has(column) and cell == stretch.first_cell + column - stretch.first
  }
}

// Whether no cell is in two districts, or twice in one.
pub spec fn are_apart(districts: [District]) -> Bool {
  every index, district in districts {
    every at, cell in district.cells {
      every other_index, other in districts {
        every other_at, other_cell in other.cells {
          if cell == other_cell { index == other_index and at == other_at }
        }
      }
    }
  }
}

pub spec fn have_same_names(these: [District], those: [District]) -> Bool {
  these.size == those.size and every index, district in these {
    district.code == those[index].code and district.name == those[index].name
  }
}

pub type Terrain {
  pub readonly cell_km: Number,
  pub readonly width: Size,
  pub readonly places: List<Place>,  // for each land cell
  pub readonly rows: List<List<Stretch>>,
  pub readonly districts: List<District>,
}
  claim every row, stretches in @rows { is_row_of(stretches, row, @places) }
  claim every cell, place in @places {
    0 <= place.row < @rows.size
      and 0 <= place.column < @width
      and leads_to(@rows[place.row], place.column, cell)
  }
  claim every district in @districts {
    every cell in district.cells { cell < @places.size }
  }
  claim are_apart(@districts)

// The districts start with no cells, and get them from `ground`.
pub fn Terrain.new(
  cell_km: Number,
  ground: [List<Ground>],
  take districts: List<District>,
) -> Terrain {
  require cell_km > 0, not ground.is_empty()
  require ground.all(line => line.size == ground[0].size),
    districts.all(district => district.cells.is_empty())

  // The land cells are the map's squares of land, and each is in the district that the map gives
  // it.
  claim result.width == ground[0].size and result.rows.size == ground.size
  claim result.cell_km == cell_km and have_same_names(result.districts, old districts)
  claim every row, line in ground {
    every column, square in line {
      (square is :land(_)) == result.places.has(Place { row, column })
    }
  }

  claim every index, district in result.districts {
    every cell, place in result.places {
      district.cells.has(cell)
        == (ground[place.row][place.column] is :land(some(home)) and home == index)
    }
  }

  var places = List<Place>(), rows = List<List<Stretch>>()
  for row, line in ground {
    invariant every cell, place in places {
      0 <= place.row < row
        and 0 <= place.column < ground[0].size
        and leads_to(rows[place.row], place.column, cell)
    }

    rows.push(add_row(edit places, row, line))
  }

  Terrain {
    cell_km,
    width: ground[0].size,
    places,
    rows,
    districts: with_cells(districts, ground, places),
  }
}

// Numbers the land cells of one row, and returns its stretches.
fn add_row(edit places: List<Place>, row: Int, line: [Ground]) -> List<Stretch> {
  claim (old places).is_prefix_of(places) and is_row_of(result, row, places)
  claim every cell in (old places).size..places.size {
    places[cell].row == row
      and 0 <= places[cell].column < line.size
      and line[places[cell].column] is :land(_)
      and leads_to(result, places[cell].column, cell)
  }

  claim every column, square in line {
    if square is :land(_) { places.has(Place { row, column }) }
  }

  var stretches = List<Stretch>()
  for column, square in line {
    invariant every stretch in stretches {
      stretch.last < column and line[stretch.last] is :land(_)
    }

    invariant if column > 0 and line[column - 1] is :land(_) {
      stretches.last() is some(open)
        and open.last == column - 1
        and open.first_cell + column - open.first == places.size
    }

    if square is :sea { continue }
    if column > 0 and line[column - 1] is :land(_) {
      stretches[stretches.size - 1].last = column
    } else {
      stretches.push(Stretch { first: column, last: column, first_cell: places.size })
    }

    places.push(Place { row, column })
  }

  stretches
}

fn with_cells(
  take districts: List<District>,
  ground: [List<Ground>],
  places: [Place],
) -> List<District> {
  proved require every district in districts { district.cells.is_empty() }
  proved require every place in places {
    0 <= place.row < ground.size and 0 <= place.column < ground[place.row].size
  }

  claim are_apart(result) and have_same_names(result, old districts)
  claim every district in result {
    every cell in district.cells { cell < places.size }
  }

  claim every index, district in result {
    every cell, place in places {
      district.cells.has(cell)
        == (ground[place.row][place.column] is :land(some(home)) and home == index)
    }
  }

  for cell, place in places {
    invariant every district in districts {
      every done in district.cells { done < cell }
    }

    if ground[place.row][place.column] is :land(some(index)) { districts[index].cells.push(cell) }
  }

  districts
}

pub spec fn Terrain.is_land(self, row: Int, column: Int) -> Bool {
  any place in @places { place.row == row and place.column == column }
}

pub fn Terrain.height(self) -> Size { @rows.size }

pub fn Terrain.cell_count(self) -> Size { @places.size }

// The stretches of a row, from the first one that reaches `column` or lies beyond it.
pub fn Terrain.stretches_from(self, row: Int, column: Int) -> [Stretch] {
  claim if 0 <= row < @rows.size {
    spec skipped = @rows[row].size - result.size
    skipped >= 0
      and result == @rows[row][skipped..]
      and every index, stretch in @rows[row] { (index < skipped) == (stretch.last < column) }
  } else {
    result.is_empty()
  }

  if not 0 <= row < @rows.size { return [] }
  @rows[row][@rows[row].partition_point(stretch => stretch.last < column)..]
}

// Returns none at sea and off the map.
pub fn Terrain.cell_at(self, place: Place) -> Size? {
  claim if result is some(cell) { cell < @places.size and @places[cell] == place }
  claim (result is not none) == @is_land(place.row, place.column)
  claim every cell, at in @places { (at == place) == (result == cell) }

  stretch = try @stretches_from(place.row, place.column).first()
  if stretch.first <= place.column { stretch.cell_at(place.column) } else { none }
}

pub fn Terrain.district_of(self, cell: Size) -> read District? {
  @districts.first_where(district => district.cells.has(cell))
}
