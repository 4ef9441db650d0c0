// The driver's numbers. They're all integers, with ranges that keep its arithmetic from
// overflowing.

// Ten tonnes is more than any tub that's lifted onto a scale.
pub const max_grams = 10_000_000
pub const max_milligrams = max_grams * 1000

pub type Grams = Int where 0 <= it <= max_grams

// Masses are kept finer than they're reported, so that they're rounded to grams only once. One can
// be negative, since a platform that bounces pulls on its cell.
pub type Milligrams = Int where -max_milligrams <= it <= max_milligrams

// A weight above the zero, in milligrams.
pub type Gross = Int where -2 * max_milligrams <= it <= 2 * max_milligrams

// How far a mass may be out, in milligrams.
pub type Spread = Milligrams where it >= 0

// A cautious allowance for an error, in milligrams. Three of them can be added without overflow.
pub type Allowance = Int where 0 <= it <= 1 << 61

pub const min_counts = -(1 << 23)
pub const max_counts = (1 << 23) - 1

// What a converter of up to 24 bits reads.
pub type Counts = Int where min_counts <= it <= max_counts

pub const max_microseconds = 10_000_000

// A time of up to ten seconds.
pub type Microseconds = Int where 0 <= it <= max_microseconds
