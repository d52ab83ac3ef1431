// Privacy loss, which is what a question costs and what a budget is counted in. It's an exact
// decimal, so that ten questions at 0.1 use up a budget of 1 and leave nothing over.

pub type Epsilon = Decimal(3)

// A budget, or a part of one.
pub type Amount = Epsilon where 0 <= it <= 1_000_000

// What one new question costs. The smaller it is, the more noise its answer has.
pub type Cost = Epsilon where 0.001 <= it <= 10
