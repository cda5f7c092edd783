// Audits a printed sheet. This has its own equations and constants, so that it can't share a slip
// with the solver or with src/audit.stet.
import /src/plant { Plant }
import /src/water
import ./reader { read_line }
import ./spans { Span, exactly, read_figure }

// Checks a sheet as its reader could, from just the page and the plant file.
pub fn audit_sheet(plant: Plant, sheet: [List<Text>]) {
  rows = sheet[3..3 + plant.vessels.size]
  lines = Map.of(rows, cells => (cells[0], read_line(cells)))
  expect plant.vessels.all(vessel => lines.has(vessel.name))

  feed = plant.feed
  var flow = exactly(feed.rate_kg_h), temperature = exactly(feed.temperature_c)
  for cells in rows {
    line = lines[cells[0]]
    expect line.inflow.meets(flow) and line.inflow.meets(line.vapor.plus(line.outflow))
    expect line.outflow.times(line.brix).meets(exactly(feed.rate_kg_h * feed.brix))
    expect line.sauce_at.low <= plant.sauce.scorching_c

    condenses_at = line.sauce_at.minus(line.rise)
    in_vapor = heat_given(condenses_at, line.rise).plus(condenses_at.times(exactly(4.19)))
    taken = heat_in_sauce(plant, line.outflow, line.sauce_at)
      .plus(line.vapor.times(in_vapor))
      .minus(heat_in_sauce(plant, line.inflow, temperature))
    expect taken.meets(line.duty.times(exactly(3600.0)))

    flow = line.outflow
    temperature = line.sauce_at
  }

  expect read_line(rows[rows.size - 1]).brix.meets(exactly(plant.target_brix))

  words = sheet[0][0].words().list()
  var heating = read_figure(words[words.size - 4]), superheat = exactly(0.0)
  var heated_at = Span { low: 0.0, high: plant.steam_supply_c }
  for vessel in plant.vessels {
    line = lines[vessel.name]
    given = heating.times(heat_given(line.heated_at, superheat))
    expect line.heated_at.meets(heated_at)
    expect given.meets(line.duty.times(exactly(3600.0)))

    // These sauces pass heat worse as they thicken, and better as they warm.
    coefficients = plant.sauce.heat_transfer_w_m2_k
    coefficient = Span {
      low: coefficients.at(line.brix.high, line.sauce_at.low),
      high: coefficients.at(line.brix.low, line.sauce_at.high),
    }

    passed = coefficient.times(line.heated_at.minus(line.sauce_at))
    expect passed.times(exactly(vessel.area_m2 / 1000.0)).meets(line.duty)

    heating = line.vapor
    superheat = line.rise
    heated_at = line.sauce_at.minus(line.rise)
  }

  expect heated_at.meets(exactly(plant.condenser_c))
}

// The kJ that a kilogram of vapor gives up. Hotter water takes less heat to boil.
fn heat_given(condenses_at: Span, superheat: Span) -> Span {
  Span {
    low: water.latent_heat(condenses_at.high),
    high: water.latent_heat(condenses_at.low),
  }.plus(superheat.times(exactly(1.884)))
}

// The kJ/h in a stream of sauce, above 0 °C.
fn heat_in_sauce(plant: Plant, flow: Span, temperature: Span) -> Span {
  solids = plant.feed.rate_kg_h * plant.feed.brix / 100.0
  flow.times(exactly(4.19))
    .plus(exactly(solids * (plant.sauce.solids_specific_heat_kj_kg_k - 4.19)))
    .times(temperature)
}
