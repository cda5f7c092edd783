import ./samples { kicap, kicap_file, measured_between }

test "the example is read, without its idle vessel" {
  plant = kicap()
  expect plant.vessels.map(vessel => vessel.name) == ["A", "B", "C"]
  expect (plant.solids(), plant.product(), plant.water_to_remove()) == (900.0, 1500.0, 3500.0)
  expect plant.available_difference() == 75.0
  expect (plant.least_total_rise() - (7.15 + 2.0 * 1.24)).abs() < 1e-9
}

// The message for the example with one piece of its text changed.
fn refusal(from: Str, to: Str) -> Text {
  _ = parse(kicap_file.replace(from, to)) catch e { return e.message }
  "accepted"
}

test "a mistake in one value is named" {
  expect refusal("5000", "0") == `"feed.rate_kg_h": must be above 0`
  expect refusal("5000", "1e999").starts_with(`"feed.rate_kg_h": `)
  expect refusal(": 60", ": 100") == `"target_brix": must be above 0 and below 100`
  expect refusal(": 120", ": 201") == `"steam_supply_c": must be from 0 to 200`
  expect refusal(`"B"`, `" "`) == `"vessels[1].name": can't be blank`
  expect refusal(`"B"`, `"\u001b[2J"`) == `"vessels[1].name": must be printable`
  expect refusal("working", "wroking").contains("wroking")
  expect refusal("[0.6]", "[-0.6]") == `"sauce": has a boiling point rise below 0`
  expect refusal("250,", "0,") == `"sauce": has a heat transfer coefficient that isn't above 0`
}

test "values that don't fit together are refused" {
  expect refusal(`"spare"`, `"A"`) == "two vessels are named A"
  expect refusal(": 60", ": 18") == "target_brix must be above the feed's brix"
  expect refusal(": 120", ": 45") == "steam_supply_c must be above condenser_c"
  expect refusal(": 60", ": 71") == "boiling_point_rise_c must cover 18 to 71 °Brix"
  expect refusal(": 18", ": 9") == "boiling_point_rise_c must cover 9 to 60 °Brix"
  expect refusal("[40,", "[46,") == "heat_transfer_w_m2_k must cover 45 to 95 °C"
}

test "each table has to span from the condenser up to the lower of the supply and scorching" {
  (supply, scorching, hottest, range) = each(
    (170.0, 95.0, 95.0, "45 to 95"),
    (131.0, 140.0, 131.0, "45 to 131"),
    (95.0, 95.0, 95.0, "45 to 95"),
    (170.0, 45.0, 45.0, "45"),
    (170.0, -10.0, 45.0, "45"),
  )

  (low, high) = each((45.0, hottest + 0.1), (44.9, hottest), (45.1, 200.0), (0.0, hottest - 0.1))
  var plant = kicap()
  plant.steam_supply_c = supply
  edit sauce = plant.sauce
  sauce.scorching_c = scorching
  sauce.heat_transfer_w_m2_k = measured_between(sauce.heat_transfer_w_m2_k, 0.0, 200.0)
  name = each("boiling_point_rise_c", "heat_transfer_w_m2_k")
  edit measured = if name == "boiling_point_rise_c" {
    sauce.boiling_point_rise_c
  } else {
    sauce.heat_transfer_w_m2_k
  }

  measured = measured_between(measured, low, high)

  if low <= 45.0 and high >= hottest {
    expect parse(json.encode(plant)) == plant
  } else {
    expect parse(json.encode(plant)) fails InvalidPlant { message: "{name} must cover {range} °C" }
  }
}

test "two spellings that look the same are one name" {
  (first, second) = each(("A", "A "), (" A", "A"), ("A", "A\u{a0}"), ("é", "e\u{301}"))
  var plant = kicap()
  plant.vessels[0].name = first
  plant.vessels[1].name = second
  expect parse(json.encode(plant)) fails InvalidPlant { .. }
}

test "names that differ in case are two names" { expect refusal(`"B"`, `"a"`) == "accepted" }

test "a plant needs a working vessel" {
  var plant = kicap()
  for edit vessel in plant.vessels { vessel.working = false }
  expect parse(json.encode(plant)) fails InvalidPlant { message: "there is no working vessel" }
}

test "the chain is the file's working vessels, in the file's order" {
  var plant = kicap()
  plant.vessels = [("D", 30.0), ("A", 10.0), ("C", 40.0), ("B", 20.0)].map(
    ((name, area_m2)) => Vessel { name, area_m2 }
  )
  var expected = List<Vessel>()
  for edit vessel in plant.vessels {
    vessel.working = each(true, false)
    if vessel.working { expected.push(vessel) }
  }

  if not expected.is_empty() {
    expect parse(json.encode(plant)) == Plant { ..plant, vessels: expected }
  }
}
