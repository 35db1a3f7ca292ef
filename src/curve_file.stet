// Reads the text that describes the curves. It has a line for each sensor, and may have one for the
// fan:
//
//   minimum = 51
//   cpu: 30=40 50=90 80=255  # temperature=duty
//   drive: 35=0% 55=60%
import ./controller { Name }
import ./curves {
  Curve, Point, Twentieths, steps_in_twentieths, twentieths_per_percent, twentieths_per_step,
}
import ./image { max_sensors }
import ./names { Fault, first_fault, shown }

// In bytes, comments included.
pub const max_size = 4 * 1024 * 1024

const max_quoted_chars = 40

// Any line may start with one, if files from a Windows editor were joined.
const byte_order_mark = "\u{feff}"

// What may have been meant to end a line, though only LF and CR LF do.
pub table FalseEnd    | mark: Str       | description: Str {
  vertical_tab        | "\u{b}"         | "a vertical tab"
  form_feed           | "\u{c}"         | "a form feed"
  carriage_return     | "\r"            | "a carriage return"
  next_line           | "\u{85}"        | "a next-line mark (U+0085)"
  line_separator      | "\u{2028}"      | "a line separator (U+2028)"
  paragraph_separator | "\u{2029}"      | "a paragraph separator (U+2029)"
  next_file           | byte_order_mark | "a byte-order mark"
}

// The minimum is 0 if the file doesn't give one.
pub data CurveFile { curves: List<Curve>, minimum: u8, suspect_lines: List<SuspectLine> = [] }

// A line in steps that may have forgotten its %.
pub data SuspectLine { line_number: Int, highest_steps: u8 }

type WrittenDuty = steps(u8) | percent(Percent)
type Percent = Int where 0 <= it <= 100

// Messages quote `duty_text`, which keeps any leading zeros.
data WrittenPoint { point: Point, duty: WrittenDuty, duty_text: Str }

// A sensor's line or the minimum's. All of a line's duties have the same form as its highest.
data DutyLine { line_number: Int, highest: WrittenDuty }

// What the lines so far have given.
data Draft { curves: List<Curve> = [], minimum: u8? = none }

pub data Mistake { line_number: Int, problem: Problem }

pub type Problem =
  | runs_past(FalseEnd)
  | no_colon
  | bad_name_size
  | bad_name(Fault)
  | repeated_name(Text)
  | too_many_sensors
  | no_points
  | bad_point(Text)
  | mixed(before: Text, after: Text)
  | out_of_order(before: Text, after: Text)
  | falling(before: Text, after: Text)
  | bad_minimum(Text)
  | repeated_minimum
  | minimum_with_colon

const name_rule =
  "A name starts with an ASCII letter or digit, and holds only those, plain spaces and _ - . /"

pub fn Problem.message(self) -> Text {
  match self {
    :runs_past(end) =>
      "a comment runs past {end.description}, but lines have to end with LF or CR LF"
    :no_colon => "expected a sensor and its points, as in cpu: 30=40 80=255"
    :bad_name_size => "a sensor's name takes 1 to 255 bytes"
    :bad_name(:starts_with(char)) =>
      "a sensor's name can't start with {described(char)} (a comment starts with #). {name_rule}"
    :bad_name(:holds(char)) => "a sensor's name can't hold {described(char)}. {name_rule}"
    :repeated_name(name) => "{shown(name)} already has a curve"
    :too_many_sensors => "an image holds at most {max_sensors} sensors"
    :no_points => "a curve needs at least one point"
    :bad_point(word) => "expected temperature=duty, both whole numbers from 0 to 255, or with a duty from 0% to 100%, "
      + "but found {excerpt(word)}"
    :mixed(before, after) => "a sensor's points have to be all percentages or all steps, "
      + "but {excerpt(after)} comes after {excerpt(before)}"
    :out_of_order(before, after) =>
      "temperatures have to rise, but {excerpt(after)} comes after {excerpt(before)}"
    :falling(before, after) => "the duty falls from {excerpt(before)} to {excerpt(after)}"
    :bad_minimum(number) => {
      found = if number.is_empty() { "nothing" } else { excerpt(number) }
      "expected a duty from 0 to 255 or from 0% to 100%, as in minimum = 51 or minimum = 20%, "
        + "but found {found}"
    }
    :repeated_minimum => "the file already has a minimum"
    :minimum_with_colon =>
      "expected the fan's minimum, as in minimum = 51, or a sensor's points, as in 30=40 80=255"
  }
}

// A point or a minimum may be as long as the whole file.
fn excerpt(text: Str) -> Text {
  start = text.first_chars(max_quoted_chars)
  if start.size == text.size { shown(text) } else { "{shown(start)}..." }
}

fn WrittenPoint.quoted(self) -> Text { "{@point.temperature}={@duty_text}" }

fn described(char: Char) -> Text {
  if char is '!'..='~' { "'{char}'" } else { "U+{Int(char).hex(4).upper_ascii()}" }
}

pub fn parse(text: Str) -> CurveFile fails Mistake {
  // No line is skipped or misread, and every file that keeps to the syntax is accepted.
  claim if succeeds { spells_file(text, result) }
  claim every file: CurveFile {
    if spells_file(text, file) {
      succeeds and result.curves == file.curves and result.minimum == file.minimum
    }
  }

  var draft = Draft {}, duty_lines = List<DutyLine>()
  lines = text.lines()
  for index, line in lines {
    invariant has_read(lines[..index], draft)
    invariant is_start_of(draft, lines)

    proof line_comes_next(lines, index)
    line_number = index + 1
    highest = draft.add_line(line) catch problem { fail Mistake { line_number, problem } }
    if highest is some(duty) { duty_lines.push(DutyLine { line_number, highest: duty }) }
  }

  CurveFile {
    curves: draft.curves,
    minimum: draft.minimum else 0,
    suspect_lines: may_lack_percent(duty_lines),
  }
}

// Returns the line's highest duty, or none if it has only blanks and a comment.
// This and `without_comment` are inline because a file may have millions of such lines.
inline fn Draft.add_line(edit self, line: Str) -> WrittenDuty? fails Problem {
  content = without_comment(line)
  if content.cut('=') is (label, some(number)) and label.trim() == "minimum" {
    @set_minimum(number.trim())
  } else if content.is_blank() {
    none
  } else {
    @add_curve(content)
  }
}

fn Draft.set_minimum(edit self, number: Str) -> WrittenDuty fails Problem {
  claim @curves == old @curves
  claim if succeeds { @minimum is not none }
  claim every minimum: u8 {
    (succeeds and @minimum == minimum) == (old @minimum is none and rounds_up_to(number, minimum))
  }

  if @minimum is not none { fail Problem.repeated_minimum }
  duty = parse_duty(number) else fail Problem.bad_minimum(number)
  @minimum = duty.as_minimum()
  duty
}

fn Draft.add_curve(edit self, content: Str) -> WrittenDuty fails Problem {
  (curve, highest) = parse_curve(content)
  if @curves.any(earlier => earlier.name == curve.name) { fail Problem.repeated_name(curve.name) }
  if @curves.size == max_sensors { fail Problem.too_many_sensors }
  @curves.push(curve)
  highest
}

inline fn without_comment(line: Str) -> Str fails Problem {
  claim if hides_a_line(line) { fails } else { succeeds and result == content_of(line) }

  (content, comment) = line.trim_prefix(byte_order_mark).cut('#')

  // What follows a false end may be a sensor's line, which the comment would swallow.
  if comment is some(remark) and false_end_in(remark) is some(end) { fail Problem.runs_past(end) }
  content
}

// One that has only blanks after it hides nothing.
fn false_end_in(comment: Str) -> FalseEnd? {
  FalseEnd.all.first_where(
    end => comment.cut_text(end.mark).1 is some(rest) and not rest.is_blank()
  )
}

// The lines in steps that could have meant percent, if any other line does. 0 is the same in both.
fn may_lack_percent(lines: [DutyLine]) -> List<SuspectLine> {
  if not lines.any(line => line.highest is :percent(_)) { return [] }
  lines.filter_map(line => {
    :steps(steps) = line.highest else return none
    if 0 < steps <= 100 {
      SuspectLine { line_number: line.line_number, highest_steps: steps }
    } else {
      none
    }
  })
}

// Returns the line's highest duty too.
fn parse_curve(line: Str) -> (Curve, WrittenDuty) fails Problem {
  claim if succeeds { spells_curve(line, result.0) }
  claim every curve: Curve {
    if spells_curve(line, curve) { succeeds and result.0 == curve }
  }

  (label, some(rest)) = line.cut(':') else fail Problem.no_colon
  if first_fault(label.trim()) is some(fault) { fail Problem.bad_name(fault) }
  name = Name.of(label.trim()) else fail Problem.bad_name_size

  var points = List<Point>(), latest: WrittenPoint? = none
  spec words = rest.word_list()
  for word in rest.words() {
    invariant points.size <= words.size and _rest.remaining() == words[points.size..]
    invariant every index, point in points {
      spells_point(words[index], point) and is_percentage(words[index]) == is_percentage(words[0])
    }

    invariant match latest {
      some(before) =>
        points.last() == before.point and (before.duty is :percent(_)) == is_percentage(words[0])
      none => points.size == 0
    }

    written = parse_point(word) else {
      if name == "minimum" and not rest.has('=') { fail Problem.minimum_with_colon }
      fail Problem.bad_point(word)
    }

    if latest is some(before) { check_neighbors(before, written) }
    points.push(written.point)
    latest = written
  }

  highest = latest else fail Problem.no_points
  (Curve { name, points }, highest.duty)
}

fn check_neighbors(before: WrittenPoint, after: WrittenPoint) fails Problem {
  // A forgotten % would leave the fan too slow.
  if (after.duty is :percent(_)) != (before.duty is :percent(_)) {
    fail Problem.mixed(before.quoted(), after.quoted())
  }

  if after.point.temperature <= before.point.temperature {
    fail Problem.out_of_order(before.quoted(), after.quoted())
  }

  if after.point.twentieths < before.point.twentieths {
    fail Problem.falling(before.quoted(), after.quoted())
  }
}

fn parse_point(word: Str) -> WrittenPoint? {
  claim every point: Point { (result?.point == point) == spells_point(word, point) }
  claim if result is some(written) { (written.duty is :percent(_)) == is_percentage(word) }

  (digits, some(duty_text)) = word.cut('=') else return none
  temperature = try parse_byte(digits)
  duty = try parse_duty(duty_text)
  WrittenPoint { point: Point { temperature, twentieths: duty.twentieths() }, duty, duty_text }
}

pub fn parse_minimum(text: Str) -> u8? {
  claim every minimum: u8 { (result == minimum) == rounds_up_to(text, minimum) }

  parse_duty(text).map(duty => duty.as_minimum())
}

fn parse_duty(text: Str) -> WrittenDuty? {
  match text.strip_suffix("%") {
    some(digits) => :percent(try Percent.of(try parse_byte(digits)))
    none => :steps(try parse_byte(text))
  }
}

fn WrittenDuty.twentieths(self) -> Twentieths {
  match self {
    :steps(steps) => steps_in_twentieths(steps)
    :percent(percent) => twentieths_per_percent * percent
  }
}

// One that lies between two steps counts as the step above, since the fan needs at least that much.
fn WrittenDuty.as_minimum(self) -> u8 { u8(@twentieths().ceil_div(twentieths_per_step)) }

fn parse_byte(digits: Str) -> u8? { u8.of(try digits.parse_digits(10)) }

// The syntax, as the proofs see it.

pub spec fn spells_file(text: Str, file: CurveFile) -> Bool {
  lines_spell_curves(text.lines(), file.curves) and lines_spell_minimum(text.lines(), file.minimum)
}

// At most one line gives the minimum, which is 0 if none does.
spec fn lines_spell_minimum(lines: [Str], minimum: u8) -> Bool {
  given = for_minimum(lines)
  if given.size == 0 {
    minimum == 0
  } else {
    given.size == 1 and spells_minimum(content_of(given[0]), minimum)
  }
}

spec fn for_minimum(lines: [Str]) -> [Str] {
  lines.filter(line => is_for_minimum(content_of(line)))
}

spec fn is_for_minimum(content: [u8]) -> Bool {
  content.cut('=') is (label, some(_)) and label.trim() == "minimum".bytes
}

spec fn spells_minimum(content: [u8], minimum: u8) -> Bool {
  content.cut('=').1 is some(number) and rounds_up_to(number.trim(), minimum)
}

// The minimum is the lowest step that's at least the duty.
spec fn rounds_up_to(duty: [u8], minimum: u8) -> Bool {
  match duty.strip_suffix("%") {
    some(digits) => digits.parse_digits(10) is some(percent)
      and 100 * (minimum - 1) < 255 * percent <= 100 * minimum
    none => duty.parse_digits(10) == Int(minimum)
  }
}

// Each other line with content spells one curve, in order.
spec fn lines_spell_curves(lines: [Str], curves: [Curve]) -> Bool {
  sensor_lines = for_sensors(lines)
  curves.size == sensor_lines.size
    and curves.size <= 255
    and (every sensor, curve in curves { spells_curve(content_of(sensor_lines[sensor]), curve) })
    and has_distinct_names(curves)
    and every line in lines { not hides_a_line(line) }
}

spec fn for_sensors(lines: [Str]) -> [Str] { lines.filter(line => is_for_sensor(line)) }

spec fn is_for_sensor(line: Str) -> Bool {
  not content_of(line).is_blank() and not is_for_minimum(content_of(line))
}

spec fn content_of(line: Str) -> Str { line.trim_prefix("\u{feff}").cut('#').0 }

// A line may have ended at any of Unicode's line breaks, or where another file began.
spec fn hides_a_line(line: Str) -> Bool {
  comment = line.trim_prefix("\u{feff}").cut('#').1 else return false
  any end in ["\u{b}", "\u{c}", "\r", "\u{85}", "\u{2028}", "\u{2029}", "\u{feff}"] {
    comment.cut_text(end).1 is some(rest) and not rest.is_blank()
  }
}

spec fn has_distinct_names(curves: [Curve]) -> Bool {
  every later in 0..curves.size {
    every earlier in 0..later { curves[earlier].name != curves[later].name }
  }
}

spec fn spells_curve(line: [u8], curve: Curve) -> Bool {
  (label, some(rest)) = line.cut(':') else return false
  words = rest.word_list()
  curve.name.bytes == label.trim()
    and curve.points.size == words.size
    and (every index, point in curve.points { spells_point(words[index], point) })
    and every word in words { is_percentage(word) == is_percentage(words[0]) }
}

spec fn is_percentage(word: [u8]) -> Bool { word.ends_with("%") }

spec fn spells_point(word: [u8], point: Point) -> Bool {
  (temperature, some(duty)) = word.cut('=') else return false
  temperature.parse_digits(10) == Int(point.temperature) and spells_duty(duty, point.twentieths)
}

// A percentage is exactly that share of 255.
spec fn spells_duty(duty: [u8], twentieths: Twentieths) -> Bool {
  match duty.strip_suffix("%") {
    some(digits) =>
      digits.parse_digits(10) is some(percent) and 100 * twentieths == 20 * 255 * percent
    none => duty.parse_digits(10) is some(steps) and twentieths == 20 * steps
  }
}

// The rest of this file is the proof of `parse`.

// Whether the draft is just what these lines spell.
spec fn has_read(lines: [Str], draft: Draft) -> Bool {
  lines_spell_curves(lines, draft.curves)
    and (draft.minimum is none) == (for_minimum(lines).size == 0)
    and lines_spell_minimum(lines, draft.minimum else 0)
}

// Whether its curves are the first of those that the whole file spells, if it spells any.
spec fn is_start_of(draft: Draft, lines: [Str]) -> Bool {
  every whole: List<Curve> {
    if lines_spell_curves(lines, whole) {
      draft.curves.size <= whole.size and draft.curves == whole[..draft.curves.size]
    }
  }
}

// A line comes right after the earlier ones of its kind, so it's the next sensor's or minimum's.
proof fn line_comes_next(lines: [Str], index: Size) {
  require index < lines.size

  spec line = lines[index]
  spec sensors = for_sensors(lines[..index])
  spec minimums = for_minimum(lines[..index])
  claim if is_for_sensor(line) {
    for_sensors(lines[..index + 1]) == sensors + [line]
      and sensors.size < for_sensors(lines).size
      and for_sensors(lines)[sensors.size] == line
  } else {
    for_sensors(lines[..index + 1]) == sensors
  }

  claim if is_for_minimum(content_of(line)) {
    for_minimum(lines[..index + 1]) == minimums + [line]
      and minimums.size < for_minimum(lines).size
      and for_minimum(lines)[minimums.size] == line
  } else {
    for_minimum(lines[..index + 1]) == minimums
  }

  if is_for_sensor(line) {
    prove for_sensors(lines) == sensors + [line] + for_sensors(lines[index + 1..])
  }

  if is_for_minimum(content_of(line)) {
    prove for_minimum(lines) == minimums + [line] + for_minimum(lines[index + 1..])
  }
}
