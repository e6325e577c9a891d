// Why a walk's answer also serves for each corner that it goes by.

part of reaches_past

proof fn same_first(legs: [Leg], skipped: Int, found: Map<Text, Position>) {
  require 0 <= skipped <= legs.size, every at in 0..skipped { not found.has(legs[at].corner) }
  claim first_among(legs[skipped..], found) == first_among(legs, found)
}
