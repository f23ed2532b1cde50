// The plain version: a list of every held vote, searched from end to end. It's written from
// the words of SPEC.md and NOTES.md, and shares no logic with the package.

import staircase { Clash, History, Reason, Round, Vote }

fn plain_reason(vote: Vote, recorded: Vote) -> Reason? {
  if vote.start < recorded.start and recorded.target < vote.target { return :encloses }
  if recorded.start < vote.start and vote.target < recorded.target { return :lies_inside }
  if vote != recorded and vote.target == recorded.target { return :same_target }
  none
}

// Where targets tie, the first to end is the one that starts last.
fn first_to_end(votes: [Vote]) -> Vote? {
  target = try votes.map(vote => vote.target).min()
  votes.filter(vote => vote.target == target).max_by(vote => vote.start)
}

// And the last to end is the one that starts first.
fn last_to_end(votes: [Vote]) -> Vote? {
  target = try votes.map(vote => vote.target).max()
  votes.filter(vote => vote.target == target).min_by(vote => vote.start)
}

fn expect_true_answer(answer: Clash?, mine: [Vote], theirs: [Vote]) {
  match answer {
    some(clash) => {
      expect mine.has(clash.first) and theirs.has(clash.second)
      expect plain_reason(clash.first, clash.second) == clash.reason
    }
    none => expect mine.all(vote => theirs.all(other => plain_reason(vote, other) is none))
  }
}

// Of the votes that conflict with a new one, a refusal names the first to end of those that start
// later, or else the last to end.
fn plain_witness(vote: Vote, recorded: [Vote]) -> Vote? {
  conflicting = recorded.filter(other => plain_reason(vote, other) is not none)
  later = conflicting.filter(other => other.start > vote.start)
  first_to_end(later) else last_to_end(conflicting)
}

// A history, and the plain list that it has to agree with.
pub data Pair {
  history: History = History.new(),
  recorded: List<Vote> = [],
  chance: Vote? = none,  // The vote that can be taken back.
}

pub fn Pair.expect_same_verdict(self, vote: Vote) {
  match @history.check(vote) {
    :clear => expect @recorded.all(other => plain_reason(vote, other) is none)
    :refused(conflict) => {
      expect conflict.refused == vote and @recorded.has(conflict.recorded)
      expect plain_reason(vote, conflict.recorded) == conflict.reason
      expect conflict.recorded == plain_witness(vote, @recorded)
    }
  }
}

pub fn Pair.expect_same_staircases(self, round: Round) {
  later = @recorded.filter(vote => vote.start > round)
  earlier = @recorded.filter(vote => vote.start < round)
  expect @history.earliest_later(round) == first_to_end(later)
  expect @history.latest_earlier(round) == last_to_end(earlier)
}

// Offers a vote to both, and expects both to record it or both to refuse it.
pub fn Pair.offer(edit self, vote: Vote) {
  is_allowed = @recorded.all(other => plain_reason(vote, other) is none)
  @expect_same_verdict(vote)
  @chance = none
  @history.record(vote) catch conflict {
    expect not is_allowed and @history.check(vote) == :refused(conflict)
    return
  }

  expect is_allowed
  is_late = @recorded.any(other => vote.target < other.target)
  if not is_late and not @recorded.has(vote) { @chance = vote }
  @recorded.push(vote)
}

pub fn Pair.take_back(edit self) {
  expect @history.take_back() == @chance
  if @chance.take() is some(taken) { @recorded.retain(vote => vote != taken) }
}

pub fn Pair.take_in(edit self, vote: Vote) {
  @expect_same_verdict(vote)
  verdict = @history.check(vote)
  expect @history.take_in(vote) == verdict
  @recorded.push(vote)
  @chance = none
}

pub fn Pair.merge(edit self, other: Pair) {
  expect_true_answer(@history.merge(other.history), @recorded, other.recorded)
  @recorded.extend(other.recorded)
  @chance = none
}

pub fn Pair.save_and_load(edit self) {
  @history = History.from_bytes(@history.to_bytes())
  @chance = none
}

// Compares the two at both ends of every held vote, and one round to each side.
pub fn Pair.expect_agreement(self) {
  clash = @history.find_clash()
  expect_true_answer(clash, @recorded, @recorded)
  for vote in @recorded {
    if clash is none { expect @history.check(vote) == :clear }
    for start in around(vote.start) {
      @expect_same_staircases(start)
      for target in around(vote.target) {
        if start <= target { @expect_same_verdict(Vote { start, target }) }
      }
    }
  }
}

fn around(round: Round) -> List<Round> {
  [-1, 0, 1].filter_map(offset => u64.of(i128(round) + offset))
}
