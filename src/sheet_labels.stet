// The words by which a sheet is read back. Don't reword any: sheets that tuners have already saved
// would stop opening, or would open differently. The screen's pitch and leftover use them too.

pub const name = "Name:"
pub const fork = "Fork:"

// As in "A4 = 440 Hz".
pub const a4 = "A4 = "
pub const c5 = "C5 = "
pub const hertz = "Hz"

// As in "Leftover 0.00¢ (none) goes to C–G, which …". Its brackets and its comma count too.
pub const leftover = "Leftover "
pub const no_leftover = "none"
pub const goes_to = " goes to "

// The tuner's notes are safe between these two.
pub const fifths_heading = "FIFTHS AND FOURTHS"
pub const temperament_heading = "THE TEMPERAMENT"
