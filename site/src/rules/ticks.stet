// The rules count time in whole ticks.

pub const per_second = 60
