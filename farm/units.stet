// The units that the library counts in. All are whole numbers, so that the books balance exactly.
// A number has an upper limit only if it's added up or multiplied, to keep the result in 64 bits.

pub type Kg = Int where it >= 0

// An amount in the game's smallest coin.
pub type Money = Int where it >= 0

pub type Days = Int where it >= 0
pub type Weeks = Int where it >= 1
pub type Count = Int where it >= 0

// Kilograms that the game sets for one week, one workday or one field.
pub type Load = Int where 0 <= it <= 1_000_000

// Workdays that the game sets for one week, counting all the family's workers.
pub type Workdays = Int where 0 <= it <= 1000

// Coins for one kilogram or one workday.
pub type Price = Int where 1 <= it <= 1_000_000_000

// Coins in one bill, due, late fee or loan.
pub type Sum = Int where 0 <= it <= 1_000_000_000_000

pub const whole = 10_000

// A share in hundredths of a percent, so 250 is 2.5% and 10,000 is everything.
pub type Share = Int where 0 <= it <= whole

// Less than a workday, as a share of one.
pub type PartDay = Int where 0 <= it < whole
