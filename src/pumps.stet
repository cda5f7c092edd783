// Finds where an order needs pumps between vessels. The feed and product pumps aren't counted,
// since a plant has those whatever the order.
import ./balance { Stage }
import ./orders { Order }
import ./water

// A pump that moves the sauce from one vessel to another.
pub data Pump { from: Int, to: Int }

pub fn extra_pumps(order: Order, stages: [Stage]) -> List<Pump> {
  require order.vessels.size == stages.size

  // A vessel's pressure is the one at which water boils at its vapor's temperature.
  claim result == needed_pumps(
    order.vessels,
    stages.map(stage => water.boiling_pressure(stage.vapor_temperature)),
  )

  pumps_along(order.vessels, stages.map(stage => stage.pressure()))
}

// Just the moves to a vessel that isn't at a lower pressure, each once and in the sauce's order.
spec fn needed_pumps(route: [Int], pressures: [F64]) -> [Pump] {
  if route.size < 2 { return [] }

  (from, to) = (route[route.size - 2], route[route.size - 1])
  is_downhill =
    pressures.get(from) is some(left) and pressures.get(to) is some(entered) and entered < left
  needed_pumps(route[..route.size - 1], pressures)
    + if is_downhill { [] } else { [Pump { from, to }] }
}

// Sauce flows by itself only into a vessel that's at a lower pressure.
fn pumps_along(route: [Int], pressures: [F64]) -> List<Pump> {
  require every vessel in route { 0 <= vessel < pressures.size }

  claim result == needed_pumps(route, pressures)

  // The sauce is never left to flow against the pressure.
  claim every step in 1..route.size {
    pressures[route[step]] < pressures[route[step - 1]]
      or result.has(Pump { from: route[step - 1], to: route[step] })
  }

  // Every pump is on the sauce's route, at a place that needs it.
  claim every pump in result {
    not (pressures[pump.to] < pressures[pump.from])
      and any step in 1..route.size { pump.from == route[step - 1] and pump.to == route[step] }
  }

  var pumps = List<Pump>()
  for step in 1..route.size {
    (from, to) = (route[step - 1], route[step])
    flows_by_itself = pressures[to] < pressures[from]
    if not flows_by_itself { pumps.push(Pump { from, to }) }
  }

  pumps
}
