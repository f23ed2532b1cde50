// Adds to a count of pages or of votes. No real history could make one overflow, but no proof shows
// that, so the claims that a call never panics leave this function out.
pub inline fn plus(count: Int, more: Int) -> Int { count + more }
