// The first stage of restoring a survey, which gives every lost corner a method.

part of corners

import ../flags/reaches_past { corners_reached_past }
import ../kinds { Choice, choose_method, chosen_axis }

// A survey as it's worked, once every lost corner has a method. It's public for importers' claims.
pub type Plan {
  pub readonly found: Map<Text, Position>,
  // The survey's `lost` and its `kinds` together, in the order of adding.
  pub readonly lost: Map<Text, Method>,
  // These are shared with the plat, and not copied.
  internal clues: Frozen<Clues>,
}
  claim every corner, _ in @lost { not @found.has(corner) }

// Chooses a method for each corner that has a kind, or fails at the first that can't have one.
internal fn Survey.plan(self) -> Plan fails Problem {
  claim if succeeds { @is_planned_as(result) and @has_clues(result.clues) }
  claim if fails problem { @cannot_plan(problem) }

  var all_lost = Map<Text, Method>(), choices = Map<Text, Choice>()
  for corner in @order_of_adding {
    invariant every name: Text {
      all_lost.has(name) == (@order_of_adding.has(name) and not _rest.has(name))
    }

    invariant every name, method in all_lost { @has_method(name, method) }
    invariant every name: Text {
      choices.has(name) == (all_lost.has(name) and @kinds.has(name))
    }

    invariant every name, choice in choices { choice.axis() == chosen_axis(name, @kinds, @record) }

    if @kinds.get(corner) is some(kind) {
      choice = choose_method(corner, kind, @kinds, @record) catch reason {
        fail Problem { corner, reason }
      }

      all_lost[corner] = choice.method()
      choices[corner] = choice
    } else {
      all_lost[corner] = @lost.get(corner) else panic("a lost corner has a kind or a method")
    }
  }

  clues = Clues { choices, reached_past: corners_reached_past(@lost, @found, @record) }
  Plan { found: @found, lost: all_lost, clues: Frozen.of(clues) }
}
