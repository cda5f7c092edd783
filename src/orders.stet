// The orders in which sauce can pass through the working vessels.

// The vessels in the order that the sauce visits them. Each is named by its place in the vapor
// chain, where 0 is the one that steam heats.
pub type Order { pub readonly vessels: List<Int> }
  // The sauce visits each vessel exactly once.
  claim is_permutation(@vessels, range_list(0, @vessels.size))
  claim every vessel in @vessels { 0 <= vessel < @vessels.size }
  claim every vessel in 0..@vessels.size { @vessels.has(vessel) }
  claim @vessels.all_distinct(vessel => vessel)

// The order in which the sauce follows the vapor. It's the first in dictionary order.
pub fn Order.forward(vessel_count: Size) -> Order {
  claim result.vessels == range_list(0, vessel_count)

  Order { vessels: List.filled_by(vessel_count, vessel => vessel) }
}

// Moves on to the next order in dictionary order. Returns false if this one is the last.
pub fn Order.advance(edit self) -> Bool {
  claim @vessels.size == old @vessels.size

  // The falling run at the end is in its last arrangement, so the vessel before it has to change.
  var tail = @vessels.size - 1
  while tail > 0 and @vessels[tail - 1] > @vessels[tail] { tail -= 1 }
  if tail <= 0 { return false }

  var successor = @vessels.size - 1
  while @vessels[successor] < @vessels[tail - 1] { successor -= 1 }
  @vessels.swap(tail - 1, successor)
  @vessels[tail..].reverse()
  true
}
