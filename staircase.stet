// A compact history of one validator's votes, which catches a new vote that conflicts with an old
// one.

pub module

import ./src/votes

pub type Round = votes.Round
pub type Vote = votes.Vote
pub type Reason = votes.Reason
pub type Conflict = votes.Conflict
