// The second stage, which orders the work unless the caller has an order of their own.

part of corners

import graph

fn Plan.order_of_work(self) -> List<Text> fails Problem {
  var needs = List<(Text, Text)>()
  for corner, method in @lost {
    for control in method.controls() {
      if @lost.has(control) { needs.push((corner, control)) }
    }
  }

  match graph.dependency_order(@lost.keys(), needs) {
    :sorted(order) => order
    :cycle(corners) => {
      corner = corners.first() else panic("a cycle has at least one corner")
      fail Problem { corner, reason: :cycle(corners) }
    }
  }
}
