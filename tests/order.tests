// The order of work comes from a library that makes no claims about it, and the proof that
// `restore` restores a sound survey depends on it. So it's compared here with a plain recursion.

import corners { Cross, Problem, Survey }
import random
import ../helpers { at, tie }

// The names are out of alphabetical order, so that sorting by name would show.
fn name_of(corner: Int) -> Text { "{(corner * 37 + 50) % 101}" }

// Corner n is lost if there's a `controls[n]`, which has two corners or four. Of the rest, the odd
// ones are found and the even ones were never added, and neither kind affects the order.
fn survey_controlled_by(controls: [List<Int>]) -> Survey {
  var survey = Survey()
  for corner, ids in controls {
    survey.add_lost(name_of(corner), match ids.map(id => tie(name_of(id), 1)) {
      [from, to] => :single(from, to)
      [north, south, east, west] => :double(Cross { north, south, east, west })
      else => panic("a method has two controls or four")
    })

    for id in ids {
      if id >= controls.size and id % 2 == 1 and not survey.has(name_of(id)) {
        survey.add_found(name_of(id), at(id, id))
      }
    }
  }

  survey
}

data HasCycle {}

fn place(corner: Int, controls: [List<Int>], edit order: List<Int>, depth: Int) fails HasCycle {
  if corner >= controls.size or order.has(corner) { return }
  if depth > controls.size { fail HasCycle {} }
  for control in controls[corner] { place(control, controls, edit order, depth + 1) }
  order.push(corner)
}

// The corners in the order that they were added, except that each one's lost controls go before it.
fn plain_order(controls: [List<Int>]) -> List<Text>? {
  var order = List<Int>()
  for corner in 0..controls.size {
    place(corner, controls, edit order, 0) catch _ { return none }
  }

  order.map(name_of)
}

// The order has each lost corner once, and none of them ahead of one of its controls.
fn is_valid(order: [Text], survey: Survey) -> Bool {
  for step, corner in order {
    if survey.lost[corner].controls().any(control => order[step..].has(control)) { return false }
  }

  order.sorted() == survey.lost.keys().sorted()
}

fn is_true_cycle(problem: Problem, survey: Survey) -> Bool {
  :cycle(cycle) = problem.reason else return false
  for step, corner in cycle {
    if not survey.lost[corner].controls().has(cycle[(step + 1) % cycle.size]) { return false }
  }

  problem.corner == cycle[0] and Set.of(cycle).size == cycle.size
}

// Returns whether there's an order.
fn check_order(controls: [List<Int>]) -> Bool {
  survey = survey_controlled_by(controls)
  if plain_order(controls) is some(order) {
    expect survey.order_of_work() == order and is_valid(order, survey)
    return true
  }

  expect survey.order_of_work() fails problem
    and is_true_cycle(problem, survey)
    and survey.restore() fails same
    and same == problem
  false
}

test "every way for four corners to control each other gets its order, or a true cycle" {
  var ordered = 0
  for needs in 0..1 << 16 {
    controls = List.filled_by(4, corner => List.filled_by(4, other => {
      if ((needs >> (4 * corner + other)) & 1) == 1 { other } else { 4 + other }
    }))

    if check_order(controls) { ordered += 1 }
  }

  // This is the number of acyclic graphs on four labeled nodes.
  expect ordered == 543
}

// Corners 0 to 4 are lost, and 5 to 9 aren't.
type Pick = Int where 0 <= it <= 9

test "five single proportions, with any controls, get their order or a true cycle" (
  picks: [(Pick, Pick); 5],
) {
  _ = check_order(picks.map(((from, to)) => [from, to].map(pick => Int(pick))))
}

test "larger surveys, of both methods, get their order or a true cycle" (seed: u64) {
  var rng = random.new(seed)
  count = 1 + rng.below(40)

  // Corners are controlled by those that are later in this list, apart from a few strays.
  var ranked = List.filled_by(count, corner => corner)
  rng.shuffle(edit ranked)
  ranked.extend([count, count + 1, count + 2, count + 3])

  var controls = List.filled(count, List<Int>())
  for rank in 0..count {
    for _ in 0..[2, 4][rng.below(2)] {
      first = if rng.below(2 * count) == 0 { 0 } else { rank + 1 }
      controls[ranked[rank]].push(ranked[first + rng.below(ranked.size - first)])
    }
  }

  _ = check_order(controls)
}
