// The orders in which sauce can pass through the working vessels.
part proofs/orders

// The vessels in the order that the sauce visits them. Each is named by its place in the vapor
// chain, where 0 is the one that steam heats.
pub type Order { pub readonly vessels: List<Int> }
  // The sauce visits each vessel exactly once.
  claim is_permutation(@vessels, range_list(0, @vessels.size))
  claim every vessel in @vessels { 0 <= vessel < @vessels.size }
  claim every vessel in 0..@vessels.size { @vessels.has(vessel) }
  claim @vessels.all_distinct(vessel => vessel)

// Whether one order of the same vessels is before another in dictionary order.
pub spec fn precedes(a: [Int], b: [Int]) -> Bool {
  any at in 0..a.size { is_lower_from(a, b, at) }
}

// The two first differ at this step, where `a` has the lower vessel.
spec fn is_lower_from(a: [Int], b: [Int], at: Int) -> Bool {
  0 <= at < a.size == b.size and a[at] < b[at] and every step in 0..at { a[step] == b[step] }
}

// The order in which the sauce follows the vapor. It's the first in dictionary order.
pub fn Order.forward(vessel_count: Size) -> Order {
  claim result.vessels == range_list(0, vessel_count)
  claim every other: Order { not precedes(other.vessels, result.vessels) }

  Order { vessels: List.filled_by(vessel_count, vessel => vessel) }
}

// Moves on to the next order in dictionary order. Returns false if this one is the last.
pub fn Order.advance(edit self) -> Bool {
  claim @vessels.size == old @vessels.size

  // No order is skipped or comes up twice: just one joins those that have been passed.
  claim every other: Order {
    if result and other.vessels.size == @vessels.size {
      precedes(other.vessels, @vessels)
        == (precedes(other.vessels, old @vessels) or other.vessels == old @vessels)
    }
  }

  // It only stops at the last one.
  claim every other: Order {
    if not result and other.vessels.size == @vessels.size {
      precedes(other.vessels, old @vessels) or other.vessels == old @vessels
    }
  }

  spec before = self

  // The falling run at the end is in its last arrangement, so the vessel before it has to change.
  var tail = @vessels.size - 1
  while tail > 0 and @vessels[tail - 1] > @vessels[tail] {
    invariant falls_from(@vessels, tail)

    tail -= 1
  }

  if tail <= 0 {
    prove every other: Order {
      if other.vessels.size == @vessels.size {
        precedes(other.vessels, @vessels) or other.vessels == @vessels
      }
    } by {
      falling_is_last(before, other, 0)
      one_precedes(other.vessels, @vessels)
    }

    return false
  }

  var successor = @vessels.size - 1
  while @vessels[successor] < @vessels[tail - 1] {
    invariant tail <= successor < @vessels.size
    invariant every later in successor + 1..@vessels.size { @vessels[later] < @vessels[tail - 1] }

    successor -= 1
  }

  @vessels.swap(tail - 1, successor)
  prove falls_from(@vessels, tail)
  @vessels[tail..].reverse()
  prove rises_from(@vessels, tail)
  prove is_lower_from(before.vessels, @vessels, tail - 1)
  prove every later in tail..@vessels.size {
    not (before.vessels[tail - 1] < before.vessels[later] < @vessels[tail - 1])
  }

  prove every other: Order {
    if other.vessels.size == @vessels.size {
      precedes(other.vessels, @vessels)
        == (precedes(other.vessels, before.vessels) or other.vessels == before.vessels)
    }
  } by {
    nothing_between(before, self, other, tail - 1)
    one_precedes(other.vessels, before.vessels)
    precedes_is_transitive(other.vessels, before.vessels, @vessels)
  }

  true
}
