// Votes, and the rule that says when two of them conflict.

pub type Round = u64

// Building a vote whose target comes before its start panics, so use `Vote.of` for outside input.
pub data Vote { start: Round, target: Round } where start <= target

// Returns none if the target comes before the start.
pub fn Vote.of(start: Round, target: Round) -> Vote? {
  claim (result is none) == (target < start)
  claim if result is some(vote) { vote.start == start and vote.target == target }

  if start <= target { Vote { start, target } } else { none }
}

pub Vote is Shown {
  fn text(self) -> Text { "{@start}->{@target}" }
}

// How a vote stands to the one that it conflicts with.
pub table Reason | phrase: Str {
  encloses       | "encloses"
  lies_inside    | "lies inside"
  same_target    | "has the same target as"
}

pub data Conflict { refused: Vote, reason: Reason, recorded: Vote }

pub Conflict is Shown {
  fn text(self) -> Text { "vote {@refused} {@reason.phrase} recorded vote {@recorded}" }
}

// Returns the conflict between a new vote and a recorded one, if they have one.
pub fn Vote.conflict_with(self, recorded: Vote) -> Conflict? {
  claim (result is not none) == is_penalized(self, recorded)
  claim if result is some(conflict) {
    conflict.refused == self and conflict.recorded == recorded and is_truthful(conflict)
  }

  // A repeat is never refused, and a pair can't get through by coming in the other order.
  claim if self == recorded { result is none }
  claim (result is not none) == is_penalized(recorded, self)

  reason: Reason = if @start < recorded.start and @target > recorded.target {
    :encloses
  } else if @start > recorded.start and @target < recorded.target {
    :lies_inside
  } else if @start != recorded.start and @target == recorded.target {
    :same_target
  } else {
    return none
  }

  Conflict { refused: self, reason, recorded }
}

// Two signed votes that conflict, and how the first stands to the second.
pub data Clash { first: Vote, reason: Reason, second: Vote }

pub Clash is Shown {
  fn text(self) -> Text { "vote {@first} {@reason.phrase} vote {@second}" }
}

pub fn Vote.clash_with(self, second: Vote) -> Clash? {
  claim (result is not none) == is_penalized(self, second)
  claim if result is some(clash) {
    clash.first == self and clash.second == second and clash.is_true()
  }

  Clash { first: self, reason: (try @conflict_with(second)).reason, second }
}

// Whether a vote starts no earlier than another, and ends later, as an honest validator's next
// vote does.
pub fn Vote.follows(self, other: Vote) -> Bool {
  // Then it's clear of the other vote, and of every vote that's no later than that at either end.
  claim every older: Vote {
    if result and older.start <= other.start and older.target <= other.target {
      not is_penalized(self, older)
    }
  }

  @start >= other.start and @target > other.target
}

// The claims are written in terms of these definitions, which follow SPEC.md's words.

spec fn strictly_encloses(outer: Vote, inner: Vote) -> Bool {
  outer.start < inner.start and inner.target < outer.target
}

pub spec fn is_penalized(vote: Vote, recorded: Vote) -> Bool {
  strictly_encloses(vote, recorded)
    or strictly_encloses(recorded, vote)
    or (vote != recorded and vote.target == recorded.target)
}

pub spec fn is_truthful(conflict: Conflict) -> Bool {
  match conflict.reason {
    :encloses => strictly_encloses(conflict.refused, conflict.recorded)
    :lies_inside => strictly_encloses(conflict.recorded, conflict.refused)
    :same_target => {
      conflict.refused != conflict.recorded and conflict.refused.target == conflict.recorded.target
    }
  }
}

pub spec fn Clash.is_true(self) -> Bool {
  is_truthful(Conflict { refused: @first, reason: @reason, recorded: @second })
}
