// The map's bands, as heights in pixels from its top. The river is above and flows to the right.
import ../rules/finding { Side }

pub const bank = 50.0
pub const riverside_toe = 104.0
pub const crown_top = 148.0
pub const crown_bottom = 168.0
pub const landside_toe = 212.0
pub const landmarks = 278.0
pub const station_ruler = 298.0
pub const feet_ruler = 344.0
pub const height = 372.0

pub const lane_count = 3

pub fn pin_y(side: Side) -> F64 {
  if side == :riverside { riverside_toe - 26.0 } else { landside_toe + 26.0 }
}

// The middle of a finding's bar. The first lane is the one that's nearest the toe.
pub fn lane_y(side: Side, lane: Int) -> F64 {
  depth = 11.0 + 11.0 * F64(lane)
  if side == :riverside { riverside_toe + depth } else { landside_toe - depth }
}

// The side that's at a height. The crown is split between the two, and the rulers are on neither.
pub fn side_at(y: F64) -> Side? {
  if y >= station_ruler { return none }
  if y < (crown_top + crown_bottom) / 2.0 { Side.riverside } else { Side.landside }
}
