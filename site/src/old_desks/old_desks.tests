// My desk as three earlier versions of the page saved it, oldest first. Each has to go on opening.
// The tickets all came on Monday, March 1, 2027 at nine. "Layout" means a file in the project's
// saved/ folder.

// Layout 0003, from when a promise was missed at closing time, and wasn't still owed overnight.
// Printer and Scanner have such a miss. It was saved at 5:05 PM.
pub const before_owed_overnight: Str = embed "before_owed_overnight.json"

// Layout 0003, from just before there were corrections. Printer is in New, and Scanner waits on the
// customer. It was saved at ten.
pub const before_corrections: Str = embed "before_corrections.json"

// Layout 0004, from just before there were deletions. It has Printer and "Win a prize", and was
// saved at nine.
pub const before_deletions: Str = embed "before_deletions.json"
