// The floor's time passes in ticks.
pub const ticks_per_second = 60
pub const ticks_per_minute = 60 * ticks_per_second
