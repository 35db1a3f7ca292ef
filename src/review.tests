import ./controller { Name, Segment }
import ./helpers { level_table, table_from_any, table_of }

// README.md's formula, with none of the program's code.
fn model_table_duty(table: Table, temperature: Int) -> Int {
  segment = table.segments.last_where(each => each.start <= temperature) else panic("one is at 0")
  segment.base + ((segment.slope * (temperature - segment.start) + 128) >> 8)
}

fn numbered_tables(drawn: [List<Segment>]) -> List<Table> {
  List.filled_by(drawn.size, sensor => table_from_any("s{sensor}", drawn[sensor]))
}

// The rows below the heading, with one space between cells.
fn rows_of(listing: Str) -> List<Text> {
  listing.lines()[1..].map(line => line.words().list().join(" "))
}

test "every segment is listed as it is, even if it's unsafe" (drawn: List<List<Segment>>) {
  tables = numbered_tables(drawn)
  var expected = List<Text>()
  for table in tables {
    for segment in table.segments {
      next = table.segments.first_where(each => each.start > segment.start)
      to = next.map(each => each.start - 1) else 255
      slope = (F64(segment.slope) * 0.00390625).to_fixed(3)
      expected.push(
        "{table.name} {segment.start} {to} {segment.base} 0x{segment.slope.hex(4)} {slope} "
          + "{model_table_duty(table, to)}"
      )
    }
  }

  expect rows_of(list_segments(tables)) == expected
}

test "every duty is listed as it is, even if it's unsafe" (drawn: [List<Segment>; 3]) {
  tables = numbered_tables(drawn[..each(1..=3)])
  expected = List.filled_by(256, temperature => {
    duties = tables.map(table => model_table_duty(table, temperature))
    fan = duties.max() else panic("there's a sensor")
    "{temperature} {duties.map(duty => "{duty}").join(" ")} {fan}"
  })

  expect rows_of(list_duties(tables)) == expected
}

test "the fan's column follows whichever sensor is higher" {
  tables = [table_of([(0, 0, 256)]), Table { ..table_of([(0, 50, 128)]), name: "drive" }]
  lines = list_duties(tables).lines()
  expect lines.size == 257
  expect lines[0] == "temperature  cpu  drive  fan"
  expect lines[1] == "          0    0     50   50"
  expect lines[256] == "        255  255    178  255"
}

test "a name from someone else's image can't add rows or control the terminal" {
  tables = [level_table("a\n\u{1b}[2J", 0)]
  expect list_segments(tables).lines().size == 2 and list_duties(tables).lines().size == 257
  expect not (list_segments(tables) + list_duties(tables)).contains("\u{1b}")
}

test "a name that would pass for another is quoted, with what's hidden spelled out" {
  (name, shown) = each(
    ("cpu\u{200e}", `"cpu\u{200e}"`),
    ("c\u{200b}pu", `"c\u{200b}pu"`),
    ("\u{feff}cpu", `"\u{feff}cpu"`),
    ("cpu\u{a0}", `"cpu\u{a0}"`),
    ("cpu\u{e0001}", `"cpu\u{e0001}"`),
    ("\u{3164}", `"\u{3164}"`),
    ("cpu\u{0}", `"cpu\u{0}"`),
    ("cpu\u{2028}", `"cpu\u{2028}"`),
    ("cpu\n", `"cpu\u{a}"`),
    ("cpu ", `"cpu "`),
    (" cpu", `" cpu"`),
    ("cpu  gpu", `"cpu  gpu"`),
    (`"cpu\"`, `"\u{22}cpu\u{5c}\u{22}"`),
    ("drive bay", "drive bay"),
    ("ЦП (rear) °C", "ЦП (rear) °C"),
    (`3.5" entrée\1`, `3.5" entrée\1`),
  )
  tables = [level_table(name, 0)]
  expect list_segments(tables).lines()[1].starts_with("{shown}  ")
  expect list_duties(tables).lines()[0] == "temperature  {shown}  fan"
}

// The name that a person would take a cell for. They can't see padding or hidden characters.
fn read_back(cell: Str) -> Text {
  var seen = ""
  for char in cell.chars {
    if unicode.is_printable(char) and not unicode.is_default_ignorable(char) {
      seen.push_char(char)
    }
  }

  // Outside quotes, two spaces end a column.
  quoted = seen.trim().strip_prefix("\"") else return seen.trim().cut_text("  ").0
  pieces = quoted.cut('"').0.split_text(`\u{`).list()
  var name = copy pieces[0]
  for piece in pieces[1..] {
    (digits, rest) = piece.cut('}')
    code = digits.parse_digits(16) else panic("an escape holds a number")
    name.push_char(Char.of(u32(code)) else panic("the number is a character's"))
    name.add(rest else "")
  }

  name
}

test "any name can be read back from either listing" (drawn: Name) {
  edge = each("", " ", "\"", `\u{61}`, "\t", "\u{a0}", "\u{200e}", "\u{e0001}")
  middle = drawn.first_bytes(200)
  name = each("{edge}{middle}", "{middle}{edge}", "{middle}{edge}{edge}z")
  tables = [level_table(name, 0)]
  row = list_segments(tables).lines()[1].trim_suffix("0  255     0  0x0000  0.000        0")
  heading = list_duties(tables).lines()[0].trim_prefix("temperature").trim_suffix("fan")
  expect read_back(row) == name and read_back(heading) == name
}

fn headings_for(names: [Name]) -> List<Text> {
  listing = list_duties(names.map(name => level_table(name, 0)))
  cells = listing.lines()[0].split_text("  ").list()
  cells.filter(cell => not cell.is_blank()).map(cell => "{cell.trim()}")
}

// Each round adds a sensor that's named after each heading so far, whatever those are.
test "no two columns share a heading, even if sensors are named after them" (first: Char) {
  var names: List<Name> = ["{first}"]
  for _ in 0..3 {
    headings = headings_for(names)
    expect headings.size == names.size + 2 and Set.of(headings).size == headings.size
    for heading in headings { names.push_unique(heading) }
  }
}
