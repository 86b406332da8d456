// People set the rails in whole centimeters. The rules work in whole micrometers, so that comparing
// two heights or two energies is exact.

pub const microns_per_cm = 10_000
pub const microns_per_meter = 1_000_000

// The lane's length in centimeters.
pub const lane_length = 700

// A place along the lane, in centimeters from its foot.
pub type Mark = Int where 0 <= it <= lane_length

pub fn meters(microns: Int) -> F64 { F64(microns) / F64(microns_per_meter) }
pub fn centimeters(microns: Int) -> F64 { F64(microns) / F64(microns_per_cm) }
