test "a list is read as Excel saves it" {
  file = "\u{feff}SKU,Name,Finish,Color\r\nA1,豆沙\u{3000},丝绒,#A5575b\r\n,,,\r\nA2,\"Red,\nhot\",Gloss,ff0010\r\n"
  expect parse(file) == [
    Shade { number: 1, name: "豆沙", target: color.opaque(0xa5, 0x57, 0x5b), finish: :velvet },
    Shade { number: 2, name: "Red, hot", target: color.opaque(255, 0, 16), finish: :gloss },
  ]
}

fn refusal(file: [u8]) -> Text {
  _ = parse(file) catch e { return e.reason }
  "accepted"
}

fn row_refusal(row: Str) -> Text { refusal("name,color,finish\na,#000000,matte\n{row}\n") }

expect refusal([0xb6, 0xb9, 0xc9, 0xb3]).contains("CSV UTF-8")
expect refusal("name,color\n") == "its first line has no column called finish"
expect refusal("name,color,finish\n") == "it has no shades"
expect row_refusal(" ,#000000,matte") == "line 3: the name is blank"
expect row_refusal("b,#000000,wet").starts_with("line 3: the finish isn't one of original, matte")
expect row_refusal("b,#000000").contains("line 3")

test "a color has six hex digits" {
  cell = each("#fff", "#12345g", "+12345", "red", "#11223344", "")
  expect row_refusal("b,{cell},matte").starts_with("line 3: the color")
}

fn file_name_of(name: Str) -> Text {
  Shade { number: 7, name, target: 0, finish: :matte }.file_name()
}

expect file_name_of("M01 豆沙") == "07-M01-豆沙.png"
expect file_name_of("../a\\b:") == "07----a-b-.png"
expect file_name_of("红".repeat(100)).size == 127

test "no two shades of a list share a file" (first: u8, second: u8, name: Text, other: Text) {
  one = Shade { number: first, name, target: 0, finish: :matte }
  another = Shade { number: second, name: each(name, other), target: 0, finish: :matte }
  if first != second {
    expect one.file_name().lower_ascii() != another.file_name().lower_ascii()
  }
}

test "two color columns are refused, and two other columns are ignored" {
  expect refusal("name,Color,color,finish\na,#112233,#AA0000,matte\n")
    == "its first line has more than one column called color"
  expect refusal("name,color,finish,note,note\na,#112233,matte,,\n") == "accepted"
}

test "a title's wide space and a line of spaces are ignored, as a cell's are" {
  expect refusal("name\u{3000},color,finish\na,#112233,matte\n") == "accepted"
  expect row_refusal(" ") == "accepted"
}

table Title | cell: Str {
  name      | "a"
  color     | "#112233"
  finish    | "matte"
  note      | "?"
}

type Spelling = plain | capitals | padded | wide

fn spelled(word: Str, spelling: Spelling) -> Text {
  match spelling {
    :plain => word
    :capitals => word.upper_ascii()
    :padded => " {word} "
    :wide => "{word}\u{3000}"
  }
}

test "a list is read just when it has each of its columns once, however they're spelled" (
  spelling: Spelling,
  before: (Title, Spelling)?,
  after: (Title, Spelling)?,
) {
  var columns = Title.all.map(title => (title, spelling))
  if before is some(column) { columns.insert(0, column) }
  if after is some(column) { columns.push(column) }
  titles = columns.map(column => spelled(column.0.name, column.1)).join(",")
  file = "{titles}\n{columns.map(column => column.0.cell).join(",")}\n"

  if columns.count(column => column.0 is not :note) == 3 {
    expect parse(file) == parse("name,color,finish\na,#112233,matte\n")
  } else {
    expect refusal(file).contains("more than one column")
  }
}

expect row_refusal("b,#000000,matte,gloss").contains("line 3")

table Blank | line: Str {
  empty     | ""
  commas    | ",,"
  short     | ","
  spaces    | " ,\u{3000},\t, "
  quoted    | `"","",""`
}

test "blank rows anywhere change nothing but the numbers of the lines" (
  above: List<Blank>,
  between: List<Blank>,
  below: List<Blank>,
) {
  [top, middle, bottom] = [above, between, below].map(rows => {
    rows.map(row => "{row.line}\n").join("")
  }) else panic("there are three")

  start = "{top}name,color,finish\n{middle}"
  expect parse("{start}a,#112233,matte\n{bottom}") == parse("name,color,finish\na,#112233,matte\n")
  expect refusal("{start},#112233,matte\n{bottom}")
    == "line {above.size + between.size + 2}: the name is blank"
}
