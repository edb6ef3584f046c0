// Adds one to a count of walkers, steps or edits. It panics if the count is full, which would take
// years of play, and that's the only panic that the rules' claims allow.
pub inline fn count_one(edit count: Size) { count += 1 }
