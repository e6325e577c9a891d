// Why the record leaves no choice of method, and what follows from the ranks.

part of kinds

// A corner's method depends only on the kinds, and on where following the record leads.
pub proof fn is_chosen_alike(
  method: Method,
  corner: Text,
  a_kinds: Map<Text, Kind>,
  a: Record,
  b_kinds: Map<Text, Kind>,
  b: Record,
) {
  require is_chosen(method, corner, a_kinds, a), a_kinds == b_kinds, a.matches(b)
  claim is_chosen(method, corner, b_kinds, b)

  prove every name: Text {
    rank_number(name, a_kinds, a) == rank_number(name, b_kinds, b)
  }

  prove every direction: Direction {
    nearest(corner, direction, a_kinds, a) == nearest(corner, direction, b_kinds, b)
      and legs_to_control(corner, direction, a_kinds, a)
        == legs_to_control(corner, direction, b_kinds, b)
      and needs(corner, direction, a_kinds, a) == needs(corner, direction, b_kinds, b)
  }
}

pub proof fn only_one_is_chosen(
  a: Method,
  b: Method,
  corner: Text,
  kinds: Map<Text, Kind>,
  record: Record,
) {
  require is_chosen(a, corner, kinds, record), is_chosen(b, corner, kinds, record)
  claim a == b

  prove every one: Control {
    every other: Control {
      every direction: Direction {
        if is_control(one, corner, direction, kinds, record)
            and is_control(other, corner, direction, kinds, record) {
          one == other
        }
      }
    }
  } by {
    only_one_is_at_end(one, other, legs_to_control(corner, direction, kinds, record))
  }
}

proof fn only_one_is_at_end(a: Control, b: Control, legs: [Leg]) {
  require is_at_end(a, legs), is_at_end(b, legs)
  claim a == b

  equal_values_are_equal(a.record, b.record)
}

pub proof fn chosen_is_not_refused(
  method: Method,
  reason: Reason,
  corner: Text,
  kinds: Map<Text, Kind>,
  record: Record,
) {
  require is_chosen(method, corner, kinds, record)
  claim not is_refused_for(reason, corner, kinds, record)
}

pub proof fn controls_outrank(
  method: Method,
  corner: Text,
  kinds: Map<Text, Kind>,
  record: Record,
) {
  require is_chosen(method, corner, kinds, record)
  claim every tie in method.ties() {
    rank_number(tie.corner, kinds, record) < rank_number(corner, kinds, record)
  }
}
