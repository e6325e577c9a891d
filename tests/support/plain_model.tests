// A plain model of proportion, and random surveys that are built with it. It uses fractions of any
// size, and none of the package's code or claims.

import big { Integer }
import corners { Control, Cross, Fraction, Method, Position, Survey }
import random
import ../../helpers { labelings }

pub data Exact { top: Integer, bottom: Integer }

fn exact(top: Integer, bottom: Integer) -> Exact {
  divisor = top.magnitude.gcd(bottom.magnitude).to_integer()
  Exact { top: divided(top, divisor), bottom: divided(bottom, divisor) }
}

fn divided(number: Integer, divisor: Integer) -> Integer {
  (number.div_rem_truncated(divisor) else panic("a bottom is never 0")).quotient
}

// A length that's given to the package, which is `parts / per_link` links.
data Given { parts: Int, per_link: Int = 1 }

fn Given.for_model(self) -> Exact { exact(Integer.from_int(@parts), Integer.from_int(@per_link)) }

fn Given.for_package(self) -> Fraction { Fraction(@parts, @per_link) }

// (a * of_a + b * of_b) / total
fn mix(a: Exact, of_a: Int, b: Exact, of_b: Int, total: Int) -> Exact {
  top = a.top.mul(b.bottom).mul_int(of_a).add(b.top.mul(a.bottom).mul_int(of_b))
  exact(top, a.bottom.mul(b.bottom).mul_int(total))
}

fn is_less(a: Exact, b: Exact) -> Bool { mix(a, 1, b, -1, 1).top.negative }

fn fits(n: Exact) -> Bool {
  n.top.magnitude.bit_length() <= 128 and n.bottom.magnitude.bit_length() <= 128
}

pub fn written(n: Exact) -> Text {
  if n.bottom == Integer.from_int(1) { "{n.top}" } else { "{n.top}/{n.bottom}" }
}

fn from_package(number: Fraction) -> Exact {
  text = "{number}"
  (top, bottom) = text.cut('/')
  [above, below] = [top, bottom else "1"].filter_map(part => Integer.parse_decimal(part))
    else panic("a fraction is written in digits")

  exact(above, below)
}

// Whether the line between two positions is too far from north, or else from east: ten times its
// change to one side or the other is more than its gain.
pub fn is_off_course(from: Position, to: Position, is_north_south: Bool) -> Bool {
  latitude = mix(from_package(to.northing), 1, from_package(from.northing), -1, 1)
  departure = mix(from_package(to.easting), 1, from_package(from.easting), -1, 1)
  (gain, change) = if is_north_south { (latitude, departure) } else { (departure, latitude) }
  [10, -10].any(times => mix(gain, 1, change, times, 1).top.negative)
}

pub data Point { northing: Exact, easting: Exact }

// A corner's name is its index in `points`.
data Tie { corner: Int, record: Given }

pub data Model { points: List<Point>, methods: List<Method> = [], overflows: Bool = false }

fn Model.split(edit self, start: Exact, end: Exact, from: Tie, to: Tie) -> Exact {
  (near, far) = (from.record.parts * to.record.per_link, to.record.parts * from.record.per_link)
  point = mix(start, far, end, near, near + far)
  figures = [point, mix(end, 1, start, -1, 1), mix(point, 1, start, -1, 1)]
  if not figures.all(fits) { @overflows = true }
  point
}

fn control(to: Tie) -> Control {
  Control { corner: "{to.corner}", record: to.record.for_package() }
}

// Returns the north, south, east and west ties, or nothing if two labelings share the largest sum.
fn Model.best_labels(self, ties: [Tie]) -> List<Tie> {
  points = ties.map(each => @points[each.corner])
  var sums = labelings().map(([n, s, e, w]) => {
    latitude = mix(points[n].northing, 1, points[s].northing, -1, 1)
    departure = mix(points[e].easting, 1, points[w].easting, -1, 1)
    (mix(latitude, 1, departure, 1, 1), [n, s, e, w])
  })

  sums.sort_with((a, b) => is_less(b.0, a.0))
  if sums[0].0 == sums[1].0 { [] } else { sums[0].1.map(at => ties[at]) }
}

// These two add a lost corner, unless its controls don't span a line or have no best labels.

fn Model.add_single(edit self, from: Tie, to: Tie) {
  (start, end) = (@points[from.corner], @points[to.corner])
  if start == end { return }
  northing = @split(start.northing, end.northing, from, to)
  easting = @split(start.easting, end.easting, from, to)
  @points.push(Point { northing, easting })
  @methods.push(:single(control(from), control(to)))
}

fn Model.add_double(edit self, ties: [Tie]) {
  [north, south, east, west] = @best_labels(ties) else return
  (s, n) = (@points[south.corner].northing, @points[north.corner].northing)
  (w, e) = (@points[west.corner].easting, @points[east.corner].easting)

  northing = @split(s, n, south, north)
  easting = @split(w, e, west, east)
  @points.push(Point { northing, easting })
  @methods.push(:double(Cross {
    north: control(north),
    south: control(south),
    east: control(east),
    west: control(west),
  }))
}

pub const found_count = 4

// On a grid, corners are often due north or east of each other, and sometimes in the same place.
pub type Layout = scattered | on_a_grid
pub type Precision = whole_links | parts_of_links

fn random_length(edit rng: random.Rng, precision: Precision, low: Int, high: Int) -> Given {
  per_link = if precision is :whole_links { 1 } else { [1, 2, 3, 4, 10, 100][rng.below(6)] }
  Given { parts: low * per_link + rng.below((high - low) * per_link), per_link }
}

fn random_coordinates(edit rng: random.Rng, layout: Layout, precision: Precision) -> List<Given> {
  lines = List.filled_by(found_count, _ => random_length(edit rng, precision, -8000, 8000))
  match layout {
    :scattered => lines
    :on_a_grid => lines.map(_ => lines[rng.below(2)])
  }
}

// Each lost corner is controlled by some of the six before it, so denominators soon grow.
fn random_model(edit rng: random.Rng, found: [(Given, Given)], precision: Precision) -> Model {
  var model = Model {
    points: found.map(((n, e)) => Point { northing: n.for_model(), easting: e.for_model() }),
  }

  for _ in 0..rng.below(20) {
    var recent = List.filled_by(min(model.points.size, 6), back => model.points.size - 1 - back)
    rng.shuffle(edit recent)
    ties =
      recent[..4].map(corner => Tie { corner, record: random_length(edit rng, precision, 1, 8001) })
    if rng.below(2) == 0 { model.add_single(ties[0], ties[1]) } else { model.add_double(ties) }
  }

  model
}

pub fn survey_and_model(seed: u64, layout: Layout, precision: Precision) -> (Survey, Model) {
  var rng = random.new(seed)
  northings = random_coordinates(edit rng, layout, precision)
  eastings = random_coordinates(edit rng, layout, precision)
  found = List.filled_by(found_count, at => (northings[at], eastings[at]))
  model = random_model(edit rng, found, precision)

  var survey = Survey(), shuffled = List.filled_by(model.methods.size, at => at)
  rng.shuffle(edit shuffled)
  for at in shuffled { survey.add_lost("{found_count + at}", model.methods[at]) }
  for at, (n, e) in found {
    survey.add_found("{at}", Position { northing: n.for_package(), easting: e.for_package() })
  }

  (survey, model)
}

// Returns a survey for other tests to use, unless the model says that it overflows.
pub fn sound_survey(seed: u64, layout: Layout, precision: Precision) -> Survey? {
  (survey, model) = survey_and_model(seed, layout, precision)
  if model.overflows { none } else { survey }
}
