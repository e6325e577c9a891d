// Reads a whole report as an examiner would. The table of controls is compared with the survey,
// and every figure of the working has to follow from that table.

import big { Nat }
import corners { Control, Cross, Fraction, Plat, Position, Problem, Survey }
import corners/length { format_feet, parse_length }
import ../helpers { at, is_mislabeled, tie }
import ./support/plain_model { Layout, Precision, is_off_course, sound_survey }
import ./support/surveys { section_and_quarter }

type Unit = links | feet

// The lines that are left to check, each split into its columns.
type Page {
  lines: Deque<List<Text>>,
  unit: Unit,
  // The corners that are done, and whose working ended with a warning.
  flagged: Set<Text> = Set(),
  is_after_warning: Bool = false,
}

fn Page.new(report: Str, unit: Unit) -> Page {
  var lines = Deque<List<Text>>()
  for line in report.lines()[2..] {
    cells: List<Text> =
      line.split_text("  ").filter(cell => not cell.is_blank()).map(cell => "{cell.trim()}")
    if not cells.is_empty() { lines.push_back(cells) }
  }

  Page { lines, unit }
}

fn Page.next(edit self) -> List<Text> {
  cells = @lines.pop_front() else panic("the report ends too soon")
  @is_after_warning = cells[0].starts_with("Check:")
  cells
}

fn two_decimals(links: Fraction) -> Text { format_feet(links).trim_suffix(" ft") }

// Reads an exact number of the unit, and returns links. Feet have two decimals whenever they can.
fn exact(text: Str, unit: Unit) -> Fraction {
  if unit is :links { return parse_length("{text} lk") }
  links = parse_length("{text} ft")
  is_in_hundredths = parse_length(format_feet(links)) == links
  expect if is_in_hundredths { text == two_decimals(links) } else { text.has('/') }
  links
}

// Reads a coordinate or an answer. A fraction of a foot is followed by its two decimals.
fn figure(text: Str, unit: Unit) -> Fraction {
  (number, rounded) = text.cut_text(" ≈ ")
  links = exact(number, unit)
  expect (rounded is not none) == (unit is :feet and number.has('/'))
  if rounded is some(decimals) { expect decimals == two_decimals(links) }
  links
}

// A sign or a fraction has to be in parentheses, or the sum could be read another way.
fn operand(text: Str, unit: Unit) -> Fraction {
  if text.strip_prefix("(")?.strip_suffix(")") is some(inside) { return exact(inside, unit) }
  expect text.bytes.all(byte => byte.is_digit() or (unit is :feet and byte == '.'))
  exact(text, unit)
}

// Checks a row of the table of controls, and returns the position that it gives.
fn Page.control(
  edit self,
  role: Str,
  control: Control,
  survey: Survey,
  placed: Map<Text, Position>,
) -> Position {
  [label, corner, status, northing, easting, record] = @next() else panic("a row has six columns")
  expect label == role and corner == control.corner and parse_length(record) == control.record
  expect status == if survey.found.has(corner) { "found" } else { "restored" }

  position = Position { northing: figure(northing, @unit), easting: figure(easting, @unit) }
  expect placed.get(corner) == position
  position
}

// Checks that the next line is this sum with its right answer, and returns that.
fn Page.sum(edit self, label: Str, a: Fraction, sign: Str, b: Fraction) -> Fraction {
  by_hand = match sign {
    "+" => a.plus(b)
    "-" => a.minus(b)
    "×" => a.times(b)
    else => a.over(b)
  }

  [heading, working] = @next() else panic("a sum has a label and its working")
  (sum, some(answer)) = working.cut_text(" = ") else panic("{working} has no answer")
  (left, some(right)) = sum.cut_text(" {sign} ") else panic("{sum} has no {sign}")
  (in_unit, in_chains) = answer.cut_text(" (")
  expect heading == label and operand(left, @unit) == a

  // A ratio has no unit, so it's always written as links are.
  expect operand(right, if sign == "×" { :links } else { @unit }) == b
  expect figure(in_unit, if sign == "÷" { :links } else { @unit }) == by_hand

  // A record or measured length of a chain or more is given in chains too.
  is_length = label.starts_with("Record") or label.starts_with("Measured")
  is_short = Fraction(-100).is_less_than(by_hand) and by_hand.is_less_than(Fraction(100))
  expect (in_chains is not none) == (is_length and not is_short)
  if in_chains is some(length) { expect parse_length(length.trim_suffix(")")) == by_hand }
  by_hand
}

// A square may need more than 128 bits, so it's kept as a numerator and a denominator of any size.
fn squared(length: Fraction) -> (Nat, Nat) {
  [top, bottom] = [length.numerator, length.denominator].map(part => {
    (Nat.parse_decimal("{part}") else panic("a U128 is written in digits")).pow(2)
  }) else panic("there are two")

  (top, bottom)
}

// Compares a length with the line that has this latitude and departure, by their squares.
fn compare_with_line(length: Fraction, latitude: Fraction, departure: Fraction) -> Int {
  ((a, a_bottom), (b, b_bottom)) = (squared(latitude), squared(departure))
  (c, c_bottom) = squared(length)
  c.mul(a_bottom).mul(b_bottom).compare(a.mul(b_bottom).add(b.mul(a_bottom)).mul(c_bottom))
}

// A length is exact, or else says "about" and is the nearest hundredth of a link.
fn check_length(answer: Str, latitude: Fraction, departure: Fraction) {
  length = parse_length(answer.trim_prefix("about "))
  if not answer.starts_with("about ") {
    expect length.is_positive() and compare_with_line(length, latitude, departure) == 0
    return
  }

  (low, high) = (length.minus(Fraction(1, 200)), length.plus(Fraction(1, 200)))
  expect length.times(Fraction(100)).denominator == Fraction(1).denominator
  expect low.is_negative or compare_with_line(low, latitude, departure) < 0
  expect compare_with_line(high, latitude, departure) > 0
  expect compare_with_line(length, latitude, departure) != 0
}

// In feet it's the same, to the nearest hundredth of a foot.
fn check_length_in_feet(answer: Str, latitude: Fraction, departure: Fraction) {
  rounded = answer.strip_prefix("about ") else {
    length = figure(answer, :feet)
    expect length.is_positive() and compare_with_line(length, latitude, departure) == 0
    return
  }

  (length, half) = (exact(rounded, :feet), parse_length("0.005 ft"))
  (low, high) = (length.minus(half), length.plus(half))
  expect rounded == two_decimals(length)
  expect low.is_negative or compare_with_line(low, latitude, departure) < 0
  expect compare_with_line(high, latitude, departure) > 0
}

fn Page.diagonal(edit self, latitude: Fraction, departure: Fraction) {
  [heading, working] = @next() else panic("a length has a label and its working")
  (squares, some(answer)) = working.cut_text("²) = ") else panic("{working} has no answer")
  (a, some(b)) = squares.trim_prefix("√(").cut_text("² + ") else panic("{squares} isn't a sum")
  expect heading == "Measured length"
  expect operand(a, @unit) == latitude and operand(b, @unit) == departure
  match @unit {
    :links => check_length(answer, latitude, departure)
    :feet => check_length_in_feet(answer, latitude, departure)
  }
}

// The next line is a warning, if the line with this latitude and departure is over 5% from
// `record`.
fn Page.warning(edit self, name: Str, record: Fraction, latitude: Fraction, departure: Fraction) {
  tolerance = record.over(Fraction(20))
  is_long = compare_with_line(record.plus(tolerance), latitude, departure) < 0
  is_short = compare_with_line(record.minus(tolerance), latitude, departure) > 0
  if is_long or is_short {
    expect @next() == ["Check: the measured {name} differs from the record by more than 5%."]
  }
}

// The next line is a warning, if the line between these controls doesn't run the way that it
// should.
fn Page.course(edit self, from: Control, to: Control, way: Str, placed: Map<Text, Position>) {
  if is_off_course(placed[from.corner], placed[to.corner], way == "north") {
    expect @next() == ["Check: the line from {from.corner} to {to.corner} doesn't run {way}."]
  }
}

// The next lines name each of these controls that had a warning of its own.
fn Page.flagged_controls(edit self, controls: [Control]) {
  for control in controls {
    if @flagged.has(control.corner) {
      expect @next() == ["Check: its control {control.corner} is flagged."]
    }
  }
}

fn Page.single(
  edit self,
  start: Position,
  end: Position,
  near: Fraction,
  far: Fraction,
) -> Position {
  record = @sum("Record length", near, "+", far)
  ratio = @sum("Ratio", near, "÷", record)
  latitude = @sum("Measured latitude", end.northing, "-", start.northing)
  departure = @sum("Measured departure", end.easting, "-", start.easting)
  @diagonal(latitude, departure)
  north = @sum("Latitude to corner", latitude, "×", ratio)
  east = @sum("Departure to corner", departure, "×", ratio)
  northing = @sum("Restored northing", start.northing, "+", north)
  easting = @sum("Restored easting", start.easting, "+", east)
  @warning("length", record, latitude, departure)
  Position { northing, easting }
}

fn Page.northing(edit self, south: Fraction, north: Fraction, cross: Cross) -> Fraction {
  record = @sum("Record length, south to north", cross.south.record, "+", cross.north.record)
  ratio = @sum("Ratio, from south", cross.south.record, "÷", record)
  latitude = @sum("Measured latitude", north, "-", south)
  @sum("Restored northing", south, "+", @sum("Latitude to corner", latitude, "×", ratio))
}

fn Page.easting(edit self, west: Fraction, east: Fraction, cross: Cross) -> Fraction {
  record = @sum("Record length, west to east", cross.west.record, "+", cross.east.record)
  ratio = @sum("Ratio, from west", cross.west.record, "÷", record)
  departure = @sum("Measured departure", east, "-", west)
  @sum("Restored easting", west, "+", @sum("Departure to corner", departure, "×", ratio))
}

// Works the survey from its found corners and the report alone, and returns every position.
fn examine(survey: Survey, report: Str, unit: Unit) -> Map<Text, Position> {
  var page = Page(report, unit), placed = copy survey.found
  for step, corner in survey.order_of_work() {
    method = survey.lost[corner]
    kind = if method is :single(_, _) { "single" } else { "double" }
    expect page.next() == ["{step + 1}. {corner}, by {kind} proportion"]
    expect page.next() == ["Control", "Corner", "Status", "Northing", "Easting", "Record distance"]

    position = match method {
      :single(from, to) => {
        start = page.control("From", from, survey, placed)
        end = page.control("To", to, survey, placed)
        page.single(start, end, from.record, to.record)
      }
      :double(cross) => {
        south = page.control("South", cross.south, survey, placed).northing
        north = page.control("North", cross.north, survey, placed).northing
        west = page.control("West", cross.west, survey, placed).easting
        east = page.control("East", cross.east, survey, placed).easting
        northing = page.northing(south, north, cross)
        easting = page.easting(west, east, cross)
        zero = Fraction(0)
        page.warning(
          "latitude",
          cross.south.record.plus(cross.north.record),
          north.minus(south),
          zero,
        )
        page.warning("departure", cross.west.record.plus(cross.east.record), zero, east.minus(west))
        page.course(cross.south, cross.north, "north", placed)
        page.course(cross.west, cross.east, "east", placed)
        Position { northing, easting }
      }
    }

    page.flagged_controls(match method {
      :single(from, to) => [from, to]
      :double(cross) => [cross.south, cross.north, cross.west, cross.east]
    })

    if page.is_after_warning { page.flagged.add(corner) }
    placed[corner] = position
  }

  expect page.lines.is_empty()
  placed
}

test "an examiner who works a random survey from its report gets the plat's positions" {
  (layout, precision) = (each(Layout.all), each(Precision.all))
  var restored_controls = Set<Text>()
  for seed in 0..100 {
    survey = sound_survey(u64(seed), layout, precision) else continue
    plat = survey.restore()
    report = plat.report()
    expect examine(survey, report, :links) == plat.positions

    sections = report.split_text(" proportion\n").list()[1..]
    for at, corner in survey.order_of_work() {
      expect plat.flagged().count(name => name == corner) == Int(sections[at].contains("Check:"))
    }

    for line in report.lines() {
      if line.contains("  restored  ") { restored_controls.add(line.trim().cut(' ').0) }
    }
  }

  expect restored_controls.keys().sorted() == ["East", "From", "North", "South", "To", "West"]
}

// The report in feet says "about" on just the lines where the report in links does.
fn examine_in_feet(survey: Survey, plat: Plat) {
  report = plat.report_in_feet()
  expect examine(survey, report, :feet) == plat.positions
  expect report.lines().map(line => line.contains("about"))
    == plat.report().lines().map(line => line.contains("about"))
}

test "an examiner who works from the report in feet gets exactly the same positions" {
  (layout, precision) = (each(Layout.all), each(Precision.all))
  for seed in 0..100 {
    survey = sound_survey(u64(seed), layout, precision) else continue
    examine_in_feet(survey, survey.restore())
  }
}

test "a section corner and its quarter corner can be examined, unless they're mislabeled" (
  n: u16,
  e: i16,
  w: u16,
  record: u16,
) {
  survey = section_and_quarter(at(n, e), at(e, -Int(w)), Int(record) + 1)
  if is_mislabeled([(n, e), (-4010, -25), (55, 4021), (e, -Int(w))]) {
    expect survey.restore() fails Problem { reason: :mislabeled, .. }
    return
  }

  plat = survey.restore()
  expect examine(survey, plat.report(), :links) == plat.positions
}

test "a line of any direction and size has its measured length" (
  north: i32,
  east: i32,
  north_per_link: u8,
  east_per_link: u8,
) {
  if north == 0 and east == 0 { return }
  var survey = Survey()
  survey.add_found("A", at(0, 0))
  survey.add_found("B", Position {
    northing: Fraction(north, Int(north_per_link) + 1),
    easting: Fraction(east, Int(east_per_link) + 1),
  })

  survey.add_lost("X", :single(tie("A", 1), tie("B", 2)))
  plat = survey.restore()
  expect examine(survey, plat.report(), :links) == plat.positions
  examine_in_feet(survey, plat)
}
