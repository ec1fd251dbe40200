// What a floor plan is made of.

// Lengths are whole tenths of a metre, so that every sum is exact. The upper bound of 100,000 km
// lets the difference between two sums of walks fit in a 32-bit vector lane.
pub const max_length = 1_000_000_000
pub type Length = i32 where 0 <= it <= max_length

// A corridor, a staircase or a lift, which can be used in both directions. It joins two places,
// each of which is a desk or any other point on the plan.
pub data Walkway { from: Size, to: Size, length: Length }
