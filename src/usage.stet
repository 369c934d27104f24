// Processor use. It's a rate, measured in MSUs: millions of service units an hour.

// The most that any partition or job is taken to be able to use. It's several times the capacity of
// the largest machine.
pub const msu_ceiling = 100_000

pub type Msu = Int where 0 <= it <= msu_ceiling
pub type PositiveMsu = Int where 1 <= it <= msu_ceiling

// Each partition's use in each interval of a `Period`, by the partition's name.
pub type Usage = Map<Text, List<Msu>>

// The intervals from `start` up to `end`, as positions in a `Period`.
pub data Span { start: Size, end: Size } where start < end

pub spec fn Span.has(self, position: Int) -> Bool { @start <= position < @end }
