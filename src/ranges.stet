// The ranges of the numbers in a routine.

pub const max_number = 1000

pub type Positive = Int where 1 <= it <= max_number

// Clockwise turns are positive, and counterclockwise ones are negative.
pub type Turns = Int where -max_number <= it <= max_number

pub const max_ease = 75

// How much she may change her speed to make a flow, in percent.
pub type Allowance = Int where 0 <= it <= max_ease
