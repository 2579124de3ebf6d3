// How fast seeds age in storage, by the viability equation of Ellis and Roberts (1980):
//
//     log10(longevity) = KE - CW log10(moisture) - CH temperature - CQ temperature^2
//
// Only ratios of longevity are used, so KE drops out.

pub type Celsius = F64 where -273.15 <= it <= 100.0

// CW, which depends on the species. An export may write 0 for "unknown", and then moisture would
// count for nothing.
pub type MoistureConstant = F64 where 1.0 <= it <= 10.0

// Anything under 1 is taken to be a fraction, which would make the seed seem to last far longer.
pub type MoisturePercent = F64 where 1.0 <= it <= 100.0, "must be 1.0 to 100.0 (write 5 for 5%)"

pub data Conditions { temperature: Celsius, moisture: MoisturePercent }

// CH and CQ are taken to be the same for all species (Dickie and others, 1990).
const ch = 0.0329
const cq = 0.000478

// The equation isn't known to hold beyond these, so colder or drier storage earns no more credit.
const coldest = -20.0
const driest = 3.0

fn Conditions.log_speed(self, cw: MoistureConstant) -> F64 {
  temperature = max(@temperature, coldest)
  cw * max(@moisture, driest).log10() + ch * temperature + cq * temperature * temperature
}

// Returns how many days in `reference` age a seed as much as one day in these conditions does.
pub fn Conditions.speed(self, reference: Conditions, cw: MoistureConstant) -> F64 {
  10.0.pow(@log_speed(cw) - reference.log_speed(cw))
}
