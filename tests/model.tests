// Compares the package's positions with the plain model's.

import corners { Problem }
import ./support/plain_model { Layout, Precision, found_count, survey_and_model, written }

test "random surveys get the model's positions, or overflow just when the model says so" {
  (layout, precision) = (each(Layout.all), each(Precision.all))
  var restored = 0, overflowed = 0
  for seed in 0..400 {
    (survey, model) = survey_and_model(u64(seed), layout, precision)
    as_built = List.filled_by(model.methods.size, at => "{found_count + at}")
    if model.overflows {
      expect survey.restore() fails Problem { reason: :overflow, .. }
      expect survey.restore_in_order(as_built) fails Problem { reason: :overflow, .. }
      overflowed += 1
      continue
    }

    positions = survey.restore().positions
    expect survey.restore_in_order(as_built).positions == positions
    for at, point in model.points {
      expect "{positions["{at}"].northing}" == written(point.northing)
      expect "{positions["{at}"].easting}" == written(point.easting)
    }

    restored += 1
  }

  expect restored >= 20 and overflowed >= 20
}
