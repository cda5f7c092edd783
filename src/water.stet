// Properties of water and steam. Temperatures are in °C, and heat is counted from liquid at 0 °C.

// The range over which `latent_heat` was fitted.
pub const coldest = 0.0
pub const hottest = 200.0

// In kJ/(kg·K).
pub const liquid_specific_heat = 4.19
pub const vapor_specific_heat = 1.884

const kelvin_at_zero = 273.15
const critical_kelvin = 647.096
const critical_kpa = 22_064.0

// The kJ that boil a kilogram of water. This cubic is within 0.4 kJ/kg of the IAPWS steam tables.
pub fn latent_heat(temperature: F64) -> F64 {
  2501.16 + temperature * (-2.414256 + temperature * (1.3514e-3 - temperature * 1.654526e-5))
}

// The absolute pressure, in kPa, at which water boils, by the equation of Wagner and Pruss.
pub fn boiling_pressure(temperature: F64) -> F64 {
  reduced = (temperature + kelvin_at_zero) / critical_kelvin
  gap = 1.0 - reduced
  series = -7.85951783 * gap
    + 1.84408259 * gap.pow(1.5)
    - 11.7866497 * gap.pow(3.0)
    + 22.6807411 * gap.pow(3.5)
    - 15.9618719 * gap.pow(4.0)
    + 1.80122502 * gap.pow(7.5)

  critical_kpa * (series / reduced).exp()
}
