// Why stepping through the orders misses none.
part of orders

spec fn falls_from(vessels: [Int], start: Int) -> Bool {
  every later in 0..vessels.size {
    every earlier in 0..later { earlier < start or vessels[earlier] > vessels[later] }
  }
}

spec fn rises_from(vessels: [Int], start: Int) -> Bool {
  every later in 0..vessels.size {
    every earlier in 0..later { earlier < start or vessels[earlier] < vessels[later] }
  }
}

proof fn one_precedes(a: [Int], b: [Int]) {
  claim if a.size == b.size { precedes(a, b) or a == b or precedes(b, a) }
}

proof fn precedes_is_transitive(a: [Int], b: [Int], c: [Int]) {
  claim if precedes(a, b) and precedes(b, c) { precedes(a, c) }
}

// Of the orders that share their steps before `start`, the one that then rises is the first.
proof fn rising_is_first(rising: Order, other: Order, start: Int) {
  require rises_from(rising.vessels, start)

  claim every at in start..rising.vessels.size {
    not is_lower_from(other.vessels, rising.vessels, at)
  }
}

// And the one that then falls is the last.
proof fn falling_is_last(falling: Order, other: Order, start: Int) {
  require falls_from(falling.vessels, start)

  claim every at in start..falling.vessels.size {
    not is_lower_from(falling.vessels, other.vessels, at)
  }
}

// Two orders are neighbors if the last with one vessel at a step is followed by the first with the
// next higher vessel that's left.
proof fn nothing_between(before: Order, after: Order, other: Order, changed: Int) {
  require is_lower_from(before.vessels, after.vessels, changed)
  require falls_from(before.vessels, changed + 1), rises_from(after.vessels, changed + 1)
  require every later in changed + 1..before.vessels.size {
    not (before.vessels[changed] < before.vessels[later] < after.vessels[changed])
  }

  claim not (precedes(before.vessels, other.vessels) and precedes(other.vessels, after.vessels))

  // An order between them would share the changed step with one of them. It would then have to come
  // after the last such order,
  falling_is_last(before, other, changed + 1)

  // or else before the first.
  rising_is_first(after, other, changed + 1)
}
