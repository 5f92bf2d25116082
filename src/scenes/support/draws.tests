// Ranges that several scenes draw their inputs from.

pub type Tenths = Int where 0 <= it <= 80  // Of a second.
pub type SmallId = Int where 1 <= it <= 4  // A connection's number.
