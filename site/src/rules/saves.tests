// Saves from older releases. A save that breaks a type's claim can't be read, so a new claim has to
// be true of the games that people already have.

// The first release saved this.
pub const seventh_day: Str = embed "saves/seventh_day.json"

// The last release without seasons saved these, after the gardener's first 16,200 and 17,500 ticks.
pub const eighteen_days: Str = embed "saves/eighteen_days.json"
pub const twentieth_day: Str = embed "saves/twentieth_day.json"
