// Privacy loss, which is what a question costs and what a budget is counted in. It's an exact
// decimal, so that ten questions at 0.1 use up a budget of 1 and leave nothing over.

pub type Epsilon = Decimal(3)

// A budget, or a part of one.
pub type Amount = Epsilon where 0 <= it <= 1_000_000
