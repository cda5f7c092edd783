// The plant file: the vessels, the sauce and the job to be done.
import json { Json }
import unicode
import ./sauce_table { SauceTable }
import ./water

pub type Positive = F64 where it > 0.0, "must be above 0"
pub type Thickness = F64 where 0.0 < it < 100.0, "must be above 0 and below 100"
pub type Celsius = F64 where water.coldest <= it <= water.hottest, "must be from 0 to 200"

pub type Name = Text
  where not it.is_blank(), "can't be blank",
    not it.char_list().any(character => character.is_unsafe_to_print()), "must be printable"

pub data Feed { rate_kg_h: Positive, brix: Thickness, temperature_c: Celsius }
pub data Vessel { name: Name, area_m2: Positive, working: Bool = true }

pub data Sauce {
  scorching_c: F64,
  solids_specific_heat_kj_kg_k: Positive = 1.84,
  boiling_point_rise_c: SauceTable,  // by the temperature at which water would boil
  heat_transfer_w_m2_k: SauceTable,  // by the temperature of the sauce
}
  where boiling_point_rise_c.all_values(rise => rise >= 0.0), "has a boiling point rise below 0",
    heat_transfer_w_m2_k.all_values(coefficient => coefficient > 0.0),
    "has a heat transfer coefficient that isn't above 0"

pub data Plant {
  feed: Feed,
  target_brix: Thickness,
  steam_supply_c: Celsius,
  condenser_c: Celsius,
  vessels: List<Vessel>,  // Steam heats the first, and each one's vapor heats the next.
  sauce: Sauce,
}

Plant is Json

// Why a plant file was refused, in words for its author.
pub data InvalidPlant { message: Text }

// Reads a plant file. Idle vessels are left out, since both the sauce and the vapor bypass them.
pub fn parse(source: [u8]) -> Plant {
  claim if succeeds {
    result.vessels.size > 0 and every vessel in result.vessels { vessel.working }
  }

  // The chain is all of the file's working vessels, in the file's order. Nothing else is changed.
  claim if succeeds {
    decode(source) returns file and identical(result, Plant {
      ..file,
      vessels: file.vessels.filter(vessel => vessel.working),
    })
  }

  // A file that can be decoded is accepted if it makes sense, and only then.
  claim if decode(source) returns file { succeeds == makes_sense(file) }

  var plant = decode(source)
  check_names(plant.vessels)
  check_job(plant)
  plant.vessels.retain(vessel => vessel.working)
  if plant.vessels.is_empty() { fail InvalidPlant { message: "there is no working vessel" } }
  plant
}

spec fn makes_sense(file: Plant) -> Bool {
  file.vessels.any(vessel => vessel.working)
    and file.vessels.all_distinct(vessel => vessel.name_as_seen())
    and file.target_brix > file.feed.brix
    and file.steam_supply_c > file.condenser_c
    and spans_job(file, file.sauce.boiling_point_rise_c)
    and spans_job(file, file.sauce.heat_transfer_w_m2_k)
}

spec fn spans_job(file: Plant, measured: SauceTable) -> Bool {
  measured.covers_brix(file.feed.brix)
    and measured.covers_brix(file.target_brix)
    and measured.covers_temperature(file.condenser_c)
    and (measured.covers_temperature(file.steam_supply_c)
      or reaches(measured, file.sauce.scorching_c))
}

// Whether the table goes up to this temperature. One that has no temperatures holds at any.
pub spec fn reaches(measured: SauceTable, temperature: F64) -> Bool {
  if measured.temperatures_c.last() is some(highest) { temperature <= highest } else { true }
}

// If the tables reach the scorching temperature, a hotter supply never gets the file refused.
pub proof fn hotter_supply_is_accepted(file: Plant, hotter: Celsius) {
  require makes_sense(file), hotter >= file.steam_supply_c
  require reaches(file.sauce.boiling_point_rise_c, file.sauce.scorching_c)
  require reaches(file.sauce.heat_transfer_w_m2_k, file.sauce.scorching_c)

  claim makes_sense(Plant { ..file, steam_supply_c: hotter })
}

// The plant as the file has it, with its idle vessels.
fn decode(source: [u8]) -> Plant {
  json.decode_strict<Plant>(source, accepts_non_finite: false) catch e {
    fail InvalidPlant { message: "{e}" }
  }
}

fn check_names(vessels: [Vessel]) {
  claim succeeds == vessels.all_distinct(vessel => vessel.name_as_seen())

  var names = Set<Text>()
  for at, vessel in vessels {
    invariant every name: Text {
      names.has(name) == any earlier in 0..at { vessels[earlier].name_as_seen() == name }
    }

    invariant vessels[..at].all_distinct(earlier => earlier.name_as_seen())

    if names.has(vessel.name_as_seen()) {
      fail InvalidPlant { message: "two vessels are named {vessel.name}" }
    }

    names.add(vessel.name_as_seen())
  }
}

// A reader of the report can't see spaces around a name, or how its accents were typed.
fn Vessel.name_as_seen(self) -> Text { unicode.nfc(unicode.trim(@name)) }

fn check_job(plant: Plant) {
  if plant.target_brix <= plant.feed.brix {
    fail InvalidPlant { message: "target_brix must be above the feed's brix" }
  }

  if plant.steam_supply_c <= plant.condenser_c {
    fail InvalidPlant { message: "steam_supply_c must be above condenser_c" }
  }

  check_coverage(plant, "boiling_point_rise_c", plant.sauce.boiling_point_rise_c)
  check_coverage(plant, "heat_transfer_w_m2_k", plant.sauce.heat_transfer_w_m2_k)
}

// A table has to span every state that a usable order can reach, so that none is extrapolated.
fn check_coverage(plant: Plant, name: Str, measured: SauceTable) {
  if not (measured.covers_brix(plant.feed.brix) and measured.covers_brix(plant.target_brix)) {
    fail InvalidPlant {
      message: "{name} must cover {plant.feed.brix} to {plant.target_brix} °Brix",
    }
  }

  if not plant.is_spanned_by(measured, plant.steam_supply_c) {
    hottest = plant.hottest_to_span(plant.steam_supply_c)
    up_to = if hottest > plant.condenser_c { " to {hottest}" } else { "" }
    fail InvalidPlant { message: "{name} must cover {plant.condenser_c}{up_to} °C" }
  }
}

// Whether this plant's file would still be accepted with another steam supply.
pub fn Plant.allows_supply(self, supply: F64) -> Bool {
  claim if makes_sense(self) {
    result
      == (Celsius.of(supply) is some(steam_supply_c)
        and makes_sense(Plant { ..self, steam_supply_c }))
  }

  @condenser_c < supply <= water.hottest
    and @is_spanned_by(@sauce.boiling_point_rise_c, supply)
    and @is_spanned_by(@sauce.heat_transfer_w_m2_k, supply)
}

fn Plant.is_spanned_by(self, measured: SauceTable, supply: F64) -> Bool {
  measured.covers_temperature(@condenser_c)
    and measured.covers_temperature(@hottest_to_span(supply))
}

// In a usable order, the sauce is no hotter than the supply or than its scorching temperature.
fn Plant.hottest_to_span(self, supply: F64) -> F64 {
  if @sauce.scorching_c < supply { max(@sauce.scorching_c, @condenser_c) } else { supply }
}

// The same plant, with only its feed rate changed.
pub fn Plant.fed_at(self, rate_kg_h: Positive) -> Plant {
  Plant { ..self, feed: Feed { ..@feed, rate_kg_h } }
}

// Such a plant needs finer figures, so that its orders can be told apart.
pub fn Plant.is_bench_sized(self) -> Bool { @feed.rate_kg_h < 100.0 }

// These three are in kg/h.
pub fn Plant.solids(self) -> F64 { @feed.rate_kg_h * (@feed.brix / 100.0) }
pub fn Plant.product(self) -> F64 { @feed.rate_kg_h * (@feed.brix / @target_brix) }
pub fn Plant.water_to_remove(self) -> F64 { @feed.rate_kg_h - @product() }

// The °C that the boiling point rises and the heating surfaces have to share.
pub fn Plant.available_difference(self) -> F64 { @steam_supply_c - @condenser_c }

// The rises add up to at least this in any order that the plant can run, since one vessel holds the
// product and the others hold sauce that's no thinner than the feed.
pub fn Plant.least_total_rise(self) -> F64 {
  rises = @sauce.boiling_point_rise_c
  in_product = rises.least(@target_brix, @target_brix, @condenser_c, @steam_supply_c)
  in_others = rises.least(@feed.brix, @target_brix, @condenser_c, @steam_supply_c)
  in_product + in_others * F64(@vessels.size - 1)
}
