// Compares the package's positions with the plain model's.

import corners { Problem, Survey }
import ../helpers { tie }
import ./support/plain_model { Layout, Precision, found_count, survey_and_model, written }

test "random surveys get the model's positions, or overflow just when the model says so" {
  (layout, precision) = (each(Layout.all), each(Precision.all))
  var restored = 0, overflowed = 0
  for seed in 0..400 {
    (survey, model) = survey_and_model(u64(seed), layout, precision)
    as_built = List.filled_by(model.methods.size, at => "{found_count + at}")
    if model.overflows {
      expect survey.restore() fails Problem { reason: :overflow, .. }
      expect survey.restore_in_order(as_built) fails Problem { reason: :overflow, .. }
      overflowed += 1
      continue
    }

    positions = survey.restore().positions
    expect survey.restore_in_order(as_built).positions == positions
    for at, point in model.points {
      expect "{positions["{at}"].northing}" == written(point.northing)
      expect "{positions["{at}"].easting}" == written(point.easting)
    }

    restored += 1
  }

  expect restored >= 20 and overflowed >= 20
}

// Corners 0 to 4 are lost, and 5 to 9 aren't.
type Pick = Int where 0 <= it <= 9

test "a cycle is reported exactly when there is one" (picks: [(Pick, Pick); 5]) {
  var survey = Survey()
  for corner, (a, b) in picks {
    survey.add_lost("{corner}", :single(tie("{a}", 1), tie("{b}", 1)))
  }

  var is_placed = List.filled_by(10, corner => corner >= 5)
  for _ in 0..5 {
    for corner, (a, b) in picks { is_placed[corner] = is_placed[a] and is_placed[b] }
  }

  order = survey.order_of_work() catch problem {
    expect is_placed.has(false)
    :cycle(cycle) = problem.reason else panic("only a cycle prevents an order")
    for at, corner in cycle {
      expect survey.lost[corner].controls().has(cycle[(at + 1) % cycle.size])
    }

    return
  }

  expect not is_placed.has(false) and order.sorted() == ["0", "1", "2", "3", "4"]
  for at, corner in order {
    expect survey.lost[corner].controls().all(name => not order[at..].has(name))
  }
}
