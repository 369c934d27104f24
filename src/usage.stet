// Processor use. It's a rate, measured in MSUs: millions of service units an hour.

// Several times the capacity of the largest machine.
pub const max_msu = 100_000

pub type Msu = Int where 0 <= it <= max_msu
