// Reads a forecast file: a header, the map, the fixed grids, and then each hour's grids.
part sections

import ./calendar { Calendar, Interval }
import ./markers { Markers }
import ./number { Number }
import ./schedule { Schedule, StepLength }
import ./terrain { District, Ground, Terrain }

// A value for each land cell.
pub type Grid = List<Number?>

pub data Hour { number: Size, grids: Map<Text, Grid> }

// The hours are in rising order, and there's at least one. The calendar has an interval for each.
pub data Forecast {
  terrain: Terrain,
  fixed: Map<Text, Grid>,
  hours: List<Hour>,
  calendar: Calendar,
}

// The grids that are fixed, or are supplied for at least one hour.
pub fn Forecast.grid_names(self) -> List<Text> {
  var names = Set.of(@fixed.keys())
  for hour in @hours { names.extend(hour.grids.keys()) }
  names.keys()
}

pub fn Forecast.hour(self, hour: Size) -> read Hour {
  @hours[@calendar.position(hour) else panic("only the file's hours are asked for")]
}

// Returns none if the grid wasn't supplied for this hour.
pub fn Forecast.grid(self, name: Str, hour: Hour) -> read Grid? {
  hour.grids.get(name) else @fixed.get(name)
}

pub data Mistake { line: Int, message: Text }

pub const name_bytes = ascii_set_where(c => c.is_letter() or c.is_digit() or c == '_')

// This can't wait for the header to be read, since a row that began with such a marker has been
// taken for a heading, and might be blamed first.
fn refuse_reserved_marker(section: Section) {
  if section.keyword is :missing and section.arguments is [marker] and is_reserved(marker) {
    fail section.heading.mistake("'{marker}' can't be a marker, since no row can begin with it")
  }
}

fn read_sections(text: Str) -> List<Section> {
  Outline { sections, stray } = take split_sections(text)
  for section in sections { refuse_reserved_marker(section) }
  if stray is some((line, word)) {
    fail line.mistake(
      "expected cell, missing, district, step, map, grid or hour, but found '{word}'"
    )
  }

  sections
}

type Header {
  cell_km: Number? = none,
  districts: List<District> = [],
  markers: Markers = Markers.new(),
  schedule: Schedule? = none,
}

fn read_hour(word: Str) -> Size? { Size.of(try word.to_int()) }

fn read_step_length(arguments: [Str]) -> StepLength? {
  [word, "hour" | "hours", ..] = arguments else return none
  StepLength.of(try word.to_int())
}

fn Header.add_step(edit self, section: Section) {
  line = section.heading
  length = read_step_length(section.arguments)
    else fail line.mistake("expected a whole number of hours from 1, as in 'step 3 hours'")
  rest = section.arguments[2..]
  edit steps = @schedule else {
    if not rest.is_empty() {
      fail line.mistake("the first step line has just a length, with no 'after'")
    }

    @schedule = Schedule.new(length)
    return
  }

  if rest is ["after", word] and read_hour(word) is some(after) {
    if not steps.change(after, length) {
      fail line.mistake("a step's 'after' has to be a due hour, above 0 and above the previous one")
    }
  } else {
    fail line.mistake("expected the hour that this step follows, as in 'step 3 hours after 36'")
  }
}

fn Header.add(edit self, section: Section) {
  line = section.heading
  match section.keyword {
    :cell => {
      if @cell_km is not none { fail line.mistake("the cell size is given twice") }
      if section.arguments is [size, "km"] and number.read(size) is some(km) and km > 0 {
        @cell_km = km
      } else {
        fail line.mistake("expected a size above zero, as in 'cell 2.5 km'")
      }
    }
    :missing => {
      [word] = section.arguments else fail line.mistake("expected a marker, as in 'missing -9999'")
      @markers.add(word)
    }
    :district => {
      [code, _, ..] = section.arguments
        else fail line.mistake("expected a code and a name, as in 'district N North Vale'")
      if code[0] is not ('A'..='Z' | '0'..='9') or not code.bytes.all(c => c is '!'..='~') {
        fail line.mistake("a code is plain ASCII, and starts with a capital letter or a digit")
      }

      if @districts.any(district => district.code == code) {
        fail line.mistake("district {code} is given twice")
      }

      @districts.push(District { code, name: section.arguments[1..].join(" ") })
    }
    :step => @add_step(section)
    :map | :grid | :hour => fail line.mistake("the map has to come before any grid or hour")
  }
}

fn Header.read_map(self, section: Section) -> Terrain {
  heading = section.heading
  cell_km = @cell_km else fail heading.mistake("a line such as 'cell 2.5 km' has to come first")
  if not section.arguments.is_empty() or section.rows.is_empty() {
    fail heading.mistake("expected 'map' alone, and then its rows")
  }

  var legend = Map<Text, Ground>()
  legend["~"] = :sea
  legend["."] = :land(none)
  for index, district in @districts { legend[district.code] = :land(index) }

  width = section.rows[0].text.words().count()
  ground = section.rows.map(line => line.words(width).map(word => {
    square: Ground =
      legend.get(word) else fail line.mistake("'{word}' isn't '~', '.' or a district's code")
    square
  }))

  land = Terrain.new(cell_km, ground, @districts)
  if land.districts.first_where(district => district.cells.is_empty()) is some(district) {
    fail heading.mistake("district {district.code} isn't on the map")
  }

  land
}

fn Header.read_value(self, word: Str, line: Line) -> Number? {
  rounded = number.read(word)
  if @markers.covers(word, rounded) { return none }
  if rounded is none {
    fail line.mistake("'{word}' isn't a number between -9e9 and 9e9, or '?' for a missing one")
  }

  rounded
}

fn Header.read_grid(self, section: Section, land: Terrain) -> Grid {
  var grid = Grid()
  for row, line in section.rows {
    if row == land.height() { fail line.mistake("the grid has more rows than the map") }
    words = line.words(land.width)
    for stretch in land.rows[row] {
      for word in words[stretch.first..=stretch.last] { grid.push(@read_value(word, line)) }
    }
  }

  if section.rows.size < land.height() {
    fail section.heading.mistake("the grid has fewer rows than the map")
  }

  grid
}

fn Header.calendar(self, hours: [Hour]) -> Calendar {
  intervals = hours.map(hour => {
    end = hour.number
    steps = @schedule else return Interval { start: end, hour: end, next_due: end }
    Interval { start: end - steps.length_up_to(end), hour: end, next_due: steps.next_due(end) }
  })

  Calendar { intervals, has_steps: @schedule is not none }
}

// What has been read below the map so far. The hours are in the file's order.
type Body { fixed: Map<Text, Grid> = Map(), hours: List<Hour> = [] }

fn Body.add_hour(edit self, section: Section, header: Header) {
  line = section.heading
  if section.arguments is [word] and read_hour(word) is some(hour) {
    if @hours.any(earlier => earlier.number == hour) {
      fail line.mistake("hour {hour} is given twice")
    }

    if header.schedule is some(steps) and not steps.is_due(hour) {
      fail line.mistake("hour {hour} isn't due, by the step lines")
    }

    @hours.push(Hour { number: hour, grids: Map() })
  } else {
    fail line.mistake("expected a whole number of hours, as in 'hour 6'")
  }
}

fn Body.add_grid(edit self, section: Section, header: Header, land: Terrain) {
  line = section.heading
  [name] = section.arguments else fail line.mistake("expected a name, as in 'grid rain'")
  if name[0].is_digit() or not name.bytes.all(c => name_bytes.has(c)) {
    fail line.mistake("a name has letters, digits and '_', and doesn't start with a digit")
  }

  if @fixed.has(name) or (@hours.last() is some(hour) and hour.grids.has(name)) {
    fail line.mistake("grid {name} is given twice")
  }

  grid = header.read_grid(section, land)
  if edit @hours.last() is some(hour) { hour.grids[name] = grid } else { @fixed[name] = grid }
}

pub fn parse(text: Str) -> Forecast {
  sections = read_sections(text)
  last_line = sections.last()?.heading.number else 1
  map_at = sections.find_where(section => section.keyword is :map)
    else fail Mistake { line: last_line, message: "the forecast has no map" }

  var header = Header {}
  for section in sections[..map_at] { header.add(section) }

  land = header.read_map(sections[map_at])
  var body = Body {}
  for section in sections[map_at + 1..] {
    match section.keyword {
      :hour => body.add_hour(section, header)
      :grid => body.add_grid(section, header, land)
      :cell | :missing | :district | :step | :map => {
        fail section.heading.mistake("only grids and hours can come after the map")
      }
    }
  }

  if body.hours.is_empty() {
    fail Mistake { line: last_line, message: "the forecast has no hours" }
  }

  body.hours.sort_by(hour => hour.number)
  Body { fixed, hours } = take body
  Forecast { terrain: land, fixed, calendar: header.calendar(hours), hours }
}
