import ./helpers { curve_from_any, curve_of, percent_curve_from_any, percent_curve_of }

fn curves_in(text: Str) -> List<Curve> { parse(text).curves }

fn mistake_in(text: Str) -> Text {
  _ = parse(text) catch mistake { return "{mistake.line_number}: {mistake.problem.message()}" }
  "none"
}

test "each line is a sensor's curve" {
  expect curves_in("# Case fan\n\ncpu: 30=40 80=255  # loud\n  drive bay :\t0=0\n")
    == [curve_of([(30, 40), (80, 255)]), Curve { ..curve_of([(0, 0)]), name: "drive bay" }]
  expect curves_in("# nothing yet\n").is_empty()
}

test "a file from a Windows editor reads the same" {
  expect curves_in("\u{feff}cpu: 30=40\r\n\r\n") == [curve_of([(30, 40)])]
}

test "a byte-order mark from joining two files isn't part of a name" {
  expect curves_in("\u{feff}gpu: 0=9\r\n\u{feff}cpu: 30=40\r\n")[1] == curve_of([(30, 40)])
  expect mistake_in("\u{feff}cpu: 0=9\r\n\u{feff}cpu: 30=40\r\n") == "2: cpu already has a curve"
}

test "a curve that's written out reads back" (first: (u8, u8), more: List<(u8, u8)>) {
  curve = curve_from_any(first, more)
  words = curve.points.map(point => "{point.temperature}={point.twentieths / 20}")
  expect curves_in("cpu: {words.join(" ")}") == [curve]
}

test "a curve that's written in percent reads back" (first: (u8, u8), more: List<(u8, u8)>) {
  curve = percent_curve_from_any(first, more)
  words = curve.points.map(point => "{point.temperature}={point.twentieths / 51}%")
  expect curves_in("cpu: {words.join(" ")}") == [curve]
}

test "percentages that are whole steps give the same curve as those steps" {
  expect curves_in("cpu: 0=0% 10=20% 20=040% 30=60% 40=80% 50=100%")
    == curves_in("cpu: 0=0 10=51 20=102 30=153 40=204 50=255")
}

test "a line can't mix percentages and steps, even for a bare 0" {
  (points, before, after) = each(
    ("30=20% 85=100", "30=20%", "85=100"),
    ("30=0 85=100%", "30=0", "85=100%"),
    ("30=0% 40=0", "30=0%", "40=0"),
    ("30=20% 50=40% 60=50 80=100%", "50=40%", "60=50"),
    ("30=20% 20=10", "30=20%", "20=10"),
  )
  rule_for_points = "a sensor's points have to be all percentages or all steps"
  expect mistake_in("gpu: 0=9\ncpu: {points}")
    == "2: {rule_for_points}, but {after} comes after {before}"
}

test "different lines may write their duties differently" {
  file = parse("minimum = {each("51", "20%")}\ngpu: 0=9\ncpu: 0=9%")
  expect file.minimum == 51
  expect file.curves == [Curve { ..curve_of([(0, 9)]), name: "gpu" }, percent_curve_of([(0, 9)])]
}

test "a message gives duties as they were written" {
  expect mistake_in("cpu: 30=50% 50=49%") == "1: the duty falls from 30=50% to 50=49%"
  expect mistake_in("cpu: 030=040 50=039") == "1: the duty falls from 30=040 to 50=039"
  expect mistake_in("cpu: 30=20% 30=040%")
    == "1: temperatures have to rise, but 30=040% comes after 30=20%"
}

const point_rule =
  "expected temperature=duty, both whole numbers from 0 to 255, or with a duty from 0% to 100%"

test "a percentage is from 0 to 100, in digits, and only for a duty" {
  word = each("1=101%", "1=256%", "1=12.5%", "1=%", "1=5%%", "1=%5", "1=+5%", "1%=5", "1%=5%", "5%")
  expect mistake_in("cpu: {word}") == "1: {point_rule}, but found {word}"
  expect mistake_in("cpu: 30=20 %") == "1: {point_rule}, but found %"
}

test "a point in steps is two bytes, in digits" {
  word = each(
    "30",
    "30=",
    "=40",
    "256=1",
    "1=256",
    "-1=5",
    "1.5=2",
    "1=2=3",
    "1=2,",
    "1=99999999999999999999",
  )
  expect mistake_in("cpu: {word}") == "1: {point_rule}, but found {word}"
}

test "a mistake is reported with its line" {
  expect mistake_in("# one\n\ncpu 30=40")
    == "3: expected a sensor and its points, as in cpu: 30=40 80=255"
  expect mistake_in(": 30=40") == "1: a sensor's name takes 1 to 255 bytes"
  expect mistake_in("{"n".repeat(256)}: 30=40") == "1: a sensor's name takes 1 to 255 bytes"
  expect mistake_in("cpu: # 30=40") == "1: a curve needs at least one point"
  expect mistake_in("cpu: 1=1\ncpu : 2=2") == "2: cpu already has a curve"
  expect mistake_in("cpu: 30=40 30=50")
    == "1: temperatures have to rise, but 30=50 comes after 30=40"
  expect mistake_in("cpu: 30=40 20=10")
    == "1: temperatures have to rise, but 20=10 comes after 30=40"
  expect mistake_in("gpu: 0=255\ncpu: 30=40 50=39") == "2: the duty falls from 30=40 to 50=39"
}

test "255 sensors fit, and no more" {
  lines = List.filled_by(256, number => "sensor {number}: 0=0")
  expect curves_in(lines[..255].join("\n")).size == 255
  expect mistake_in(lines.join("\n")) == "256: an image holds at most 255 sensors"
}

test "damaged text is read or refused, with no panic" (position: u8, byte: u8) {
  var bytes = copy "cpu: 30=40 50=90 # a\ngpu: 0=0 255=255\nbay: 0=5% 9=100%\n".bytes
  bytes[position % bytes.size] = byte
  _ = mistake_in(bytes.utf8_lossy())
}

test "a comment can't hide the lines after a lone carriage return" {
  problem = "a comment runs past a carriage return, but lines have to end with LF or CR LF"
  expect mistake_in("cpu: 30=40 # loud\rgpu: 0=255\r") == "1: {problem}"
  expect mistake_in("cpu: 30=40\n#\rgpu: 0=255\n") == "2: {problem}"
  expect curves_in("cpu: 30=40 # loud{each("\r", "\r\n", "\r\r\n")}") == [curve_of([(30, 40)])]
}

test "a comment can't hide a sensor after any other kind of line end" {
  (end, words) = each(
    ("\u{b}", "a vertical tab"),
    ("\u{c}", "a form feed"),
    ("\u{85}", "a next-line mark (U+0085)"),
    ("\u{2028}", "a line separator (U+2028)"),
    ("\u{2029}", "a paragraph separator (U+2029)"),
    ("\u{feff}", "a byte-order mark"),
  )
  expect mistake_in("cpu: 30=40 # loud{end}gpu: 0=255\n")
    == "1: a comment runs past {words}, but lines have to end with LF or CR LF"
  expect curves_in("cpu: 30=40 # loud{end}\r\n") == [curve_of([(30, 40)])]
}

// However a line was ended, by a program or by joining two files.
table Ending | text: Str {
  lf         | "\n"
  cr_lf      | "\r\n"
  cr         | "\r"
  vt         | "\u{b}"
  ff         | "\u{c}"
  nel        | "\u{85}"
  ls         | "\u{2028}"
  ps         | "\u{2029}"
  next_file  | "\u{feff}"
}

data DrawnLine { has_sensor: Bool, has_comment: Bool, ending: Ending }

test "however its lines end, a file gives all its sensors or is refused" (lines: [DrawnLine; 3]) {
  var text = "", names = List<Text>()
  for number, line in lines {
    if line.has_sensor {
      names.push("s{number}")
      text.add("s{number}: 0=9")
    }

    if line.has_comment { text.add(" # remark") }
    text.add(line.ending.text)
  }

  curves = curves_in(text) catch _ {
    expect lines.any(line => line.ending is not :lf | :cr_lf)
    return
  }

  expect curves.map(curve => "{curve.name}") == names
}

const rule =
  "A name starts with an ASCII letter or digit, and holds only those, plain spaces and _ - . /"

fn cannot_start(char: Str) -> Text {
  "a sensor's name can't start with {char} (a comment starts with #). {rule}"
}

fn cannot_hold(char: Str) -> Text { "a sensor's name can't hold {char}. {rule}" }

test "a name can't hold a character that doesn't show" {
  (line, problem) = each(
    ("\u{feff}\u{feff}cpu: 0=1", cannot_start("U+FEFF")),
    ("  \u{feff}cpu: 0=1", cannot_start("U+FEFF")),
    ("cpu\u{a0}: 0=1", cannot_hold("U+00A0")),
    ("c\u{200b}pu: 0=1", cannot_hold("U+200B")),
    ("\u{200e}cpu: 0=1", cannot_start("U+200E")),
    ("cpu\u{e0001}: 0=1", cannot_hold("U+E0001")),
    ("\u{3164}: 0=1", cannot_start("U+3164")),
    ("cpu\u{0}: 0=1", cannot_hold("U+0000")),
    ("cpu\u{7f}: 0=1", cannot_hold("U+007F")),
    ("drive\tbay: 0=1", cannot_hold("U+0009")),
    ("drive\rgpu: 0=255", cannot_hold("U+000D")),
    ("drive 30=40\rgpu: 0=255", cannot_hold("'='")),
    ("Case fan\u{2028}gpu: 0=255", cannot_hold("U+2028")),
  )
  expect mistake_in("cpu: 0=9\n{line}") == "2: {problem}"
}

test "a name is refused for its first character that's at fault" {
  (name, problem) = each(
    ("// cpu", cannot_start("'/'")),
    ("  ; cpu=", cannot_start("';'")),
    ("_cpu_", cannot_start("'_'")),
    ("entrée", cannot_hold("U+00E9")),
    ("entre\u{301}e", cannot_hold("U+0301")),
    ("風扇 1", cannot_start("U+98A8")),
    ("ЦП", cannot_start("U+0426")),
    ("पंखा", cannot_start("U+092A")),
    ("M.2 (rear) °C", cannot_hold("'('")),
    ("a=b\\c", cannot_hold("'='")),
    ("cpu!", cannot_hold("'!'")),
    ("cpu~", cannot_hold("'~'")),

    // This one is too long as well, but its size isn't what would explain the slip.
    ("cpu {"30=40 ".repeat(50)}gpu", cannot_hold("'='")),
  )
  expect mistake_in("{name}: 0=9") == "1: {problem}"
}

fn has_name(name: Str) -> Bool {
  curves = curves_in("{name}: 0=9") catch _ { return false }
  curves.size == 1 and curves[0].name == name
}

test "a name starts with a letter or a digit, and may go on with spaces and four signs" {
  letters_and_digits = "abcdefghijklmnopqrstuvwxyzABCDEFGHIJKLMNOPQRSTUVWXYZ0123456789"
  for code in 0..256 {
    char = "{Char(u8(code))}"
    expect has_name("{char}z") == letters_and_digits.contains(char)
    expect has_name("a{char}z") == "{letters_and_digits} _-./".contains(char)
  }

  expect has_name(each("7", "REM cpu", "drive  bay", "a_-./", "n".repeat(255)))
}

test "a point that only looks right is shown with what's hidden in it" {
  expect mistake_in("cpu: 30=40\u{200b}").ends_with(`but found "30=40\u{200b}"`)
}

test "the minimum may come before, among or after the sensors" {
  line = each("minimum = 51", "minimum=51", " \tminimum\t=  051 # a=b: c", "\u{feff}minimum =51\r")
  var lines: List<Text> = ["cpu: 30=40", "gpu: 0=9"]
  expected = CurveFile { curves: curves_in(lines.join("\n")), minimum: 51 }
  lines.insert(each(0..=2), line)
  expect parse(lines.join("\n")) == expected
}

test "the minimum is any byte, and 0 if no line gives it" {
  for duty in 0..=255 { expect parse("minimum = {duty}").minimum == duty }
  expect parse("cpu: 30=40 # minimum = 51\n# minimum = 51").minimum == 0
}

test "a minimum in percent counts as the step above, unless it's a whole one" {
  (text, steps) = each(("0%", 0), ("1%", 3), ("15%", 39), ("020%", 51), ("50%", 128), ("100%", 255))
  expect parse("minimum = {text}  # from the data sheet").minimum == steps
}

test "a second minimum is refused, even if it agrees" {
  expect mistake_in("minimum = {each(0, 51)}\ncpu: 30=40 80=255\nminimum = {each(0, 51)}")
    == "3: the file already has a minimum"
}

test "a minimum with a missing or bad number is refused" {
  problem = "expected a duty from 0 to 255 or from 0% to 100%, as in minimum = 51 or "
    + "minimum = 20%, but found"
  expect mistake_in("cpu: 0=9\nminimum = # 51") == "2: {problem} nothing"
  for number in ["256", "-1", "+51", "5.1", "101%", "5 1", "=51", "51 cpu: 0=9", "9".repeat(20)] {
    expect mistake_in("cpu: 0=9\nminimum = {number}") == "2: {problem} {number}"
  }

  for number in ["%", "20 %", "12.5%", "20%%", "%20", "+20%", "-0%", "256%", "{"9".repeat(20)}%"] {
    expect mistake_in("cpu: 0=9\nminimum = {number}") == "2: {problem} {number}"
  }
}

test "the minimum's line can't hide a sensor's" {
  expect mistake_in("minimum = 51\rcpu: 0=9").ends_with(`but found "51\u{d}cpu: 0=9"`)
  expect mistake_in("minimum = 51 # slow\rcpu: 0=9").starts_with("1: a comment runs past")
}

test "a line that's only like the minimum's is refused" {
  expect mistake_in(each("minimum 51", "minimum", "Minimum = 51", "minimum2 = 51", "min = 51"))
    == "1: expected a sensor and its points, as in cpu: 30=40 80=255"
  expect mistake_in(each("minimum: 51", " minimum :51 # a=b", "minimum: 20 %"))
    == "1: expected the fan's minimum, as in minimum = 51, or a sensor's points, as in 30=40 80=255"
}

test "a sensor may be named minimum" {
  expect parse("minimum: 0=9\nminimum = 51")
    == CurveFile { curves: [Curve { ..curve_of([(0, 9)]), name: "minimum" }], minimum: 51 }
  expect mistake_in("minimum: 0=9 51") == "1: {point_rule}, but found 51"
}

test "the minimum doesn't count as a sensor" {
  var lines = List.filled_by(255, number => "sensor {number}: 0=0")
  lines.insert(each(0, 255), "minimum = 51")
  expect curves_in(lines.join("\n")).size == 255
}

test "points mustn't fall, even below the minimum" {
  expect mistake_in("minimum = 51\ncpu: 30=40 50=39") == "2: the duty falls from 30=40 to 50=39"
}

test "a message gives the first 40 characters of a longer point" {
  expect mistake_in("cpu: 10=50 20={"0".repeat(100)}5")
    == "1: the duty falls from 10=50 to 20=0000000000000000000000000000000000000..."
  expect mistake_in("cpu: {"\u{1}".repeat(100)}")
    == "1: {point_rule}, but found \"{`\u{1}`.repeat(40)}\"..."
}

test "a message gives the first 40 characters of a longer minimum" {
  expect mistake_in("minimum = {"9".repeat(100)}").ends_with("but found {"9".repeat(40)}...")
}

test "no message repeats more than 40 characters of a run, wherever that is" (drawn: Char) {
  text = each(
    "minimum = 20% # a\ncpu: 1=2 3=4\n",
    "cpu: 1=2 3=1",
    "cpu: 1=2 1=3",
    "cpu: 1=2% 3=4",
    "minimum: 51",
    "minimum = 256",
  )
  for filler in ["{drawn}", "0", "\u{1}", "é"] {
    for at in 0..=text.size {
      message = mistake_in("{text[..at]}{filler.repeat(1000)}{text[at..]}")
      expect message.size < 600 and not message.replace("...", "").contains(filler.repeat(41))
    }
  }
}

test "each quoted point or minimum is whole up to 40 characters, and cut after that" {
  size = each(39, 40, 41, 42)
  more = if size > 40 { "..." } else { "" }

  // Characters count, and not their bytes.
  char = each("9", "é", "風")
  word = char.repeat(size)
  expect mistake_in(each("cpu: {word}", "minimum = {word}"))
    .ends_with("but found {char.repeat(min(size, 40))}{more}")

  first = "1={"9".pad_start(size - 2, '0')}"
  for (temperature, duty) in [(2, "8"), (1, "9"), (2, "9%")] {
    second = "{temperature}={duty.pad_start(size - 2, '0')}"
    words = mistake_in("cpu: {first} {second}").words().map(each => "{each}")
    expect words.has("{first.first_bytes(40)}{more}")
      and words.has("{second.first_bytes(40)}{more}")
  }
}
