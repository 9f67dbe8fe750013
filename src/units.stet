// The unit of volume that the whole library counts in.

// The largest volume, in cubic metres. It's more than all the world's lakes hold, and small enough
// to count in litres in 64 bits.
export const max_volume = 1_000_000_000_000_000

// Whole cubic metres.
pub type Volume = Int where 0 <= it <= max_volume

// A month's place in a table of twelve, where January is 0.
pub type CalendarMonth = Int where 0 <= it < 12
