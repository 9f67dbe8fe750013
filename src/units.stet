// The units that the library counts in. Their limits are far beyond any real lake, and keep each
// sum and product within 64 bits.

// The largest volume, in cubic metres.
export const max_volume = 1_000_000_000_000_000

// The largest surface area, in square metres.
export const max_area = 1_000_000_000_000

// The most evaporation in a month, in millimetres.
export const max_evaporation = 1_000_000

pub type Volume = Int where 0 <= it <= max_volume
pub type Area = Int where 0 <= it <= max_area
pub type Depth = Int where 0 <= it <= max_evaporation

// A month's place in a table of twelve, where January is 0.
pub type CalendarMonth = Int where 0 <= it < 12
