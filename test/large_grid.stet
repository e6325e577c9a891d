// Restores a grid of 100 by 100 sections, with its quarter and sixteenth corners, half of them
// lost.

import corners { Fraction, Kind, Leg, Line, Position, Survey }
import random

// Corners are counted in steps of about 20 chains, four to a section.
const steps = 400

// A solid block with no boundary in it is the most work, since its corners pass the most others.
type Loss = scattered | one_block

fn name(row: Int, column: Int) -> Text { "{row}-{column}" }

// The legs are uneven, and have parts of links.
fn record_to(step: Int) -> Fraction { Fraction(200_000 * step + step * step % 97, 100) }

// The ground is the record, a thousandth larger, so that's where every corner has to be restored.
fn true_position(row: Int, column: Int) -> Position {
  scale = Fraction(1001, 1000)
  Position { northing: record_to(row).times(scale), easting: record_to(column).times(scale) }
}

fn is_boundary(index: Int, loss: Loss) -> Bool {
  index % steps == 0 or (loss is :scattered and index % 24 == 0)
}

fn kind_at(row: Int, column: Int, loss: Loss) -> Kind {
  if is_boundary(row, loss) and is_boundary(column, loss) { return :township }
  [Kind.section, :sixteenth, :quarter, :sixteenth][(row + column) % 4]
}

fn is_lost(row: Int, column: Int, loss: Loss, edit rng: random.Rng) -> Bool {
  match loss {
    :scattered => 0 < row < steps and 0 < column < steps and rng.below(100) < 51
    :one_block => 58 < row < 343 and 58 < column < 343
  }
}

fn grid(loss: Loss) -> Survey {
  var survey = Survey(), rng = random.new(1)
  records = List.filled_by(steps, leg => record_to(leg + 1).minus(record_to(leg)))
  for index in 0..=steps by 4 {
    class = if is_boundary(index, loss) { corners.LineClass.boundary } else { :interior }
    north = List.filled_by(steps, leg => Leg { record: records[leg], corner: name(leg + 1, index) })
    east = List.filled_by(steps, leg => Leg { record: records[leg], corner: name(index, leg + 1) })
    survey.add_line(Line { direction: :north, class, first: name(0, index), legs: north })
    survey.add_line(Line { direction: :east, class, first: name(index, 0), legs: east })
  }

  for row in 0..=steps {
    for column in 0..=steps {
      if row % 4 != 0 and column % 4 != 0 { continue }
      if is_lost(row, column, loss, edit rng) {
        survey.add_lost_by_kind(name(row, column), kind_at(row, column, loss))
      } else {
        survey.add_found(name(row, column), true_position(row, column))
      }
    }
  }

  survey
}

fn main() {
  for loss in Loss.all {
    start = Clock.monotonic()
    survey = grid(loss)
    plat = survey.restore()
    restored = Clock.monotonic()
    report = plat.report()
    share = "{survey.kinds.size} of {plat.positions.size}"
    Console.print("{loss.name}: {share} corners restored in {restored - start}")
    Console.print("  and {report.size} bytes of report in {Clock.monotonic() - restored}")

    reported = Clock.monotonic()
    in_feet = plat.report_in_feet()
    Console.print("  and {in_feet.size} bytes of it in feet in {Clock.monotonic() - reported}")
    if in_feet.count("\n") != report.count("\n") { panic("the two reports have different rows") }

    if not plat.flagged().is_empty() { panic("a corner is flagged, though there's no slip") }
    for corner, position in plat.positions {
      [row, column] = corner.split('-').filter_map(part => part.to_int()) else panic("a bad name")
      if position != true_position(row, column) { panic("{corner} is out of place") }
    }
  }
}
