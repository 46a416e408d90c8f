// The list of shades to make, which is a CSV file with the columns name, color and finish.
import csv
import unicode
import ./color { Pixel }
import ./finish { Finish }

// File systems allow 255 bytes, and a save needs room for its temporary name.
const max_name_bytes_in_file = 120

// `number` is the shade's place in the list, from 1.
pub data Shade { number: Size, name: Text, target: Pixel, finish: Finish }

pub data Invalid { reason: Text }

pub spec fn are_numbered(shades: [Shade]) -> Bool {
  every i, shade in shades { shade.number == i + 1 }
}

pub fn parse(file: [u8]) -> List<Shade> fails Invalid {
  claim if succeeds { are_numbered(result) }

  text = file.utf8() else fail Invalid { reason: "it isn't UTF-8. In Excel, save it as CSV UTF-8" }
  shades = read_rows(text) catch csv.ParseError(e) { fail Invalid { reason: "{e}" } }
  if shades.is_empty() { fail Invalid { reason: "it has no shades" } }
  shades
}

fn read_rows(text: Str) -> List<Shade> {
  var reader = csv.reader(text, ','), shades = List<Shade>()
  titles: List<Text> = if next_row(edit reader) { reader.row } else { [] }
  place = if titles.is_empty() or reader.line == 1 {
    "its first line"
  } else {
    "line {reader.line}"
  }

  columns = Columns {
    name: find_column(titles, "name", place),
    color: find_column(titles, "color", place),
    finish: find_column(titles, "finish", place),
  }

  while next_row(edit reader) {
    cells = reader.row.map(cell => unicode.trim(cell))
    if cells.size != titles.size {
      fail Invalid { reason: "line {reader.line}: it doesn't have one cell for each column" }
    }

    shade = read_shade(shades.size + 1, cells, columns) catch e {
      fail Invalid { reason: "line {reader.line}: {e.reason}" }
    }

    shades.push(shade)
  }

  shades
}

// Moves on to the next row that isn't blank, if there is one.
fn next_row(edit reader: csv.Reader) -> Bool {
  while reader.next() {
    if reader.row.any(cell => not unicode.trim(cell).is_empty()) { return true }
  }

  false
}

data Columns { name: Size, color: Size, finish: Size }

fn find_column(titles: [Text], wanted: Str, place: Str) -> Size {
  is_wanted = titles.map(title => unicode.trim(title).equals_no_case_ascii(wanted))
  if is_wanted.count(is_match => is_match) > 1 {
    fail Invalid { reason: "{place} has more than one column called {wanted}" }
  }

  is_wanted.find(true) else fail Invalid { reason: "{place} has no column called {wanted}" }
}

fn read_shade(number: Size, cells: [Str], columns: Columns) -> Shade {
  name = cells[columns.name].words().list().join(" ")
  if name.is_empty() { fail Invalid { reason: "the name is blank" } }

  target = parse_color(cells[columns.color])
    else fail Invalid { reason: "the color isn't six hex digits, such as #B22234" }

  finish = Finish.parse(cells[columns.finish]) else {
    names = Finish.all.map(known => known.name).join(", ")
    fail Invalid { reason: "the finish isn't one of {names}" }
  }

  Shade { number, name, target, finish }
}

pub fn parse_color(cell: Str) -> Pixel? {
  digits = cell.trim_prefix("#")
  if digits.size != 6 { return none }
  [_, red, green, blue] = u32(try digits.parse_digits(16)).be_bytes()
  color.opaque(red, green, blue)
}

pub fn Shade.label(self) -> Text { "{@number.zero_pad(2)} {@name}" }

// The number keeps it apart from every other shade's, whatever their names are.
pub fn Shade.file_name(self) -> Text {
  var file_name = "{@number.zero_pad(2)}-"
  for c in @name.first_bytes(max_name_bytes_in_file).chars {
    is_safe =
      c is 'a'..='z' | 'A'..='Z' | '0'..='9' or (Int(c) > 127 and not c.is_unsafe_to_print())
    file_name.push_char(if is_safe { c } else { '-' })
  }

  file_name + ".png"
}
