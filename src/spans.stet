// The times that a user can give, in a script or an option.

pub const year = 365 * 24h

// The limit keeps a run well inside a Duration's range.
pub type Span = Duration where 0s <= it <= 1000 * year
