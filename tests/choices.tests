// Compares chosen controls with a plain model, which steps across a grid as a surveyor would and
// gives the package each method by hand. It uses none of the package's code for lines or kinds.

import corners { Control, Cross, Fraction, Kind, Line, Method, Problem, Survey }
import random
import corners/length { format_length, format_number }
import ../helpers { at, tie }
import ./support/flag_model { expect_checks }
import ./support/grids { GridLine, Spot, all_spots, is_on_a_line, is_on_the_edge, name, size }

type Corner = found | by_kind(Kind) | by_hand | never_added

data Grid { rows: Map<Int, GridLine>, columns: Map<Int, GridLine>, corners: Map<Spot, Corner> }

fn random_lines(edit rng: random.Rng, slips: Int) -> Map<Int, GridLine> {
  var lines = Map<Int, GridLine>()
  for index in 0..size by 3 {
    if rng.below(100) < slips { continue }
    is_short = rng.below(100) < slips
    lines[index] = GridLine {
      is_boundary: rng.below(3) == 0,
      first: if is_short { rng.below(4) } else { 0 },
      last: size - 1 - if is_short { rng.below(4) } else { 0 },
      legs: List.filled_by(size - 1, _ => 7500 + rng.below(1000)),
    }
  }

  lines
}

// `slips` is the chance in 100 that a line or a corner is one that's likely to be refused.
fn random_grid(edit rng: random.Rng, slips: Int) -> Grid {
  (rows, columns) = (random_lines(edit rng, slips), random_lines(edit rng, slips))
  var used = all_spots().filter(is_on_a_line)
  rng.shuffle(edit used)

  var corners = Map<Spot, Corner>()
  for (row, column) in used {
    boundaries = [rows.get(row)?.is_boundary, columns.get(column)?.is_boundary].count(is_so => {
      is_so == true
    })

    choices: List<Corner> = if rng.below(100) < slips {
      Kind.all.map(kind => Corner.by_kind(kind)) + [Corner.never_added, :by_hand]
    } else if is_on_the_edge((row, column)) {
      [:found]
    } else if row % 3 == 0 and column % 3 == 0 {
      [
        :found,
        :by_hand,
        :by_kind(:township),
        :by_kind(if boundaries == 2 { :township } else { :section }),
      ]
    } else {
      is_plain = boundaries == 0
      [
        :found,
        :by_kind(:quarter),
        :by_kind(:sixteenth),
        :by_kind(if is_plain { :quarter } else { :section }),
      ]
    }

    corners[(row, column)] = choices[rng.below(choices.size)]
  }

  Grid { rows, columns, corners }
}

fn Grid.line_through(self, spot: Spot, is_north_south: Bool) -> GridLine? {
  (line, along) = if is_north_south {
    (@columns.get(spot.1), spot.0)
  } else {
    (@rows.get(spot.0), spot.1)
  }

  if line is some(it) and it.first <= along <= it.last { it } else { none }
}

// Returns `true` for the corner's north-south line and `false` for its east-west one.
fn Grid.lines_at(self, spot: Spot, only_boundaries: Bool) -> List<Bool> {
  [true, false].filter(is_north_south => {
    @line_through(spot, is_north_south) is some(line) and (line.is_boundary or not only_boundaries)
  })
}

// The rank in README.md's table, or 0 for a corner that's never passed.
fn Grid.rank(self, spot: Spot) -> Int {
  match @corners[spot] {
    :by_kind(:township) => 1
    :by_kind(:section) => if @lines_at(spot, true).is_empty() { 3 } else { 2 }
    :by_kind(:quarter) => 4
    :by_kind(:sixteenth) => 5
    :found | :by_hand | :never_added => 0
  }
}

data Unsettled { words: Text }

// A control, and its row of the report if it has one.
data Walk { control: Control, row: Text? }

fn Grid.walk(self, from: Spot, direction: Str) -> Walk fails Unsettled {
  is_north_south = direction == "north" or direction == "south"
  step = if direction == "north" or direction == "east" { 1 } else { -1 }
  missing = Unsettled { words: "corner {name(from)}: the record has no control {direction} of it" }
  line = @line_through(from, is_north_south) else fail missing

  var along = if is_north_south { from.0 } else { from.1 }, legs = List<Int>()
  while line.first <= along + step <= line.last {
    legs.push(line.legs[min(along, along + step)])
    along += step
    spot = if is_north_south { (along, from.1) } else { (from.0, along) }
    if @rank(spot) >= @rank(from) { continue }

    record = Fraction(legs.sum(), 4)
    terms = legs.map(leg => if leg % 4 == 0 {
      "{leg / 4}"
    } else {
      "({format_number(Fraction(leg, 4))})"
    })

    sum = "{terms.join(" + ")} = {format_number(record)} ({format_length(record)})"
    row = "Record to {name(spot)} {sum}"
    return Walk {
      control: Control { corner: name(spot), record },
      row: if legs.size > 1 { row } else { none },
    }
  }

  fail missing
}

// Returns a corner's method, and the rows that its working begins with.
fn Grid.choose(self, spot: Spot) -> (Method, List<Text>) fails Unsettled {
  if @lines_at(spot, false).is_empty() {
    fail Unsettled { words: "corner {name(spot)}: it's on no record line" }
  }

  if @rank(spot) == 1 or @rank(spot) == 3 {
    (n, s) = (@walk(spot, "north"), @walk(spot, "south"))
    (e, w) = (@walk(spot, "east"), @walk(spot, "west"))
    cross = Cross { north: n.control, south: s.control, east: e.control, west: w.control }
    return (:double(cross), [s, n, w, e].filter_map(walk => walk.row))
  }

  [is_north_south] = @lines_at(spot, @rank(spot) == 2)
    else fail Unsettled { words: "corner {name(spot)}: the record gives it two lines to follow" }

  to = @walk(spot, if is_north_south { "north" } else { "east" })
  from = @walk(spot, if is_north_south { "south" } else { "west" })
  (:single(from.control, to.control), [from, to].filter_map(walk => walk.row))
}

fn add_without_lines(edit survey: Survey, spot: Spot, corner: Corner) {
  (row, column) = spot
  match corner {
    :found => survey.add_found(name(spot), at(2000 * row + 7 * column, 2000 * column - 3 * row))
    :by_kind(kind) => survey.add_lost_by_kind(name(spot), kind)
    :by_hand => survey.add_lost(
      name(spot),
      :single(
        tie(name((row, 0)), 1 + 2000 * column),
        tie(name((row, size - 1)), 1 + 2000 * (size - 1 - column)),
      ),
    )
    :never_added => {}
  }
}

// Returns the survey with every method given by hand, and each corner's rows.
fn Grid.by_hand(self) -> (Survey, Map<Text, List<Text>>) {
  var survey = Survey(), rows = Map<Text, List<Text>>()
  for spot, corner in @corners {
    if corner is :by_kind(_) {
      (method, its_rows) = @choose(spot)
      survey.add_lost(name(spot), method)
      rows[name(spot)] = its_rows
    } else {
      add_without_lines(edit survey, spot, corner)
    }
  }

  (survey, rows)
}

// Each line is given from either end.
fn Grid.lines(self, edit rng: random.Rng) -> List<Line> {
  var lines = List<Line>()
  for index, line in @rows {
    lines.push(line.for_package(index, false, rng.below(2) == 0))
  }

  for index, line in @columns { lines.push(line.for_package(index, true, rng.below(2) == 0)) }
  lines
}

// The lines are given in any order, among the corners.
fn Grid.with_lines(self, edit rng: random.Rng, spots: [Spot]) -> Survey {
  var lines = @lines(edit rng), survey = Survey()
  rng.shuffle(edit lines)
  for spot in spots {
    if rng.below(8) == 0 and lines.pop() is some(line) { survey.add_line(line) }
    add_without_lines(edit survey, spot, @corners[spot])
  }

  for line in lines { survey.add_line(line) }
  survey
}

// A report's lines, without the padding that lines up its columns. Checks that may depend on the
// record lines are left out, since the survey that's given by hand has none.
fn unpadded(report: Str) -> List<Text> {
  report.lines()
    .map(line => line.words().list().join(" "))
    .filter(line => not line.starts_with("Check:") or line.starts_with("Check: the measured"))
}

// Returns the words of the refusal, or "restored".
fn check_grid(seed: u64, slips: Int) -> Text {
  var rng = random.new(seed)
  grid = random_grid(edit rng, slips)
  var spots = grid.corners.keys()
  survey = grid.with_lines(edit rng, spots)
  (by_hand, rows) = grid.by_hand() catch Unsettled(unsettled) {
    expect survey.restore() fails problem and "{problem}" == unsettled.words
    expect survey.order_of_work() fails problem and "{problem}" == unsettled.words
    return unsettled.words
  }

  expected = by_hand.restore() catch refusal {
    expect survey.restore() fails problem and problem == refusal
    return "{refusal}"
  }

  plat = survey.restore()
  expect plat.positions == expected.positions and plat.restorations == expected.restorations
  expect survey.order_of_work() == by_hand.order_of_work()

  var lines = List<Text>(), step = 0
  for line in unpadded(expected.report()) {
    if line.starts_with("Record length") and not line.contains("west to east") {
      if rows.get(plat.restorations[step].corner) is some(its_rows) { lines.extend(its_rows) }
      step += 1
    }

    lines.push(line)
  }

  expect unpadded(plat.report()) == lines
  rng.shuffle(edit spots)
  expect grid.with_lines(edit rng, spots).restore().positions == plat.positions
  _ = expect_checks(survey, grid.lines(edit rng), plat)
  "restored"
}

test "random grids are restored, reported or refused just as with the model's methods" {
  outcomes = List.filled_by(1000, seed => check_grid(u64(seed), [0, 1, 2, 4, 20][seed % 5]))
  expect outcomes.count(outcome => outcome == "restored") >= 200
  refusals = ["no record line", "two lines", "neither found", "cycle"]
  for words in refusals[..] + ["north", "south", "east", "west"].map(way => "{way} of it")[..] {
    expect outcomes.any(outcome => outcome.contains(words))
  }
}
