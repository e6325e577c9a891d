// What the record lines say of each lost corner's method. Planning learns it once, and the plat
// keeps it for the flags and the report. It plays no part in placing a corner.

import ./kinds { Choice }
import ./lines { Axis }

pub data Clues {
  // For each corner that has a kind, how its method was chosen.
  choices: Map<Text, Choice>,
  // For a corner with a method of its own and one of its controls, the first found corner between.
  reached_past: Map<(Text, Text), Text>,
}

// The way that a corner's single proportion runs, if it was chosen.
pub fn Clues.axis_of(self, corner: Str) -> Axis? { (try @choices.get(corner)).axis() }
