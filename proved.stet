// Rules about several calls, in a validator's terms. They're proved, and never run.

import ./src/model
import ./src/saving
import ./staircase { History, Round, Vote, conflicts, ends_after, have_conflict }

// I can always repeat a vote, unless it conflicts with another that I hold.
pub proof fn repeats_are_clear(history: History, vote: Vote) {
  require history.recorded.has(vote)
  claim history.check(vote) == :clear
    or any other in history.recorded { other != vote and conflicts(vote, [other]) }
}

// Recording never puts my history in conflict.
pub fn recording_adds_no_conflict(take history: History, vote: Vote) -> Bool {
  claim result

  was_in_conflict = history.find_clash() is not none
  history.record(vote) catch _ {}
  was_in_conflict == (history.find_clash() is not none)
}

// Taking back undoes a recording that was neither refused, late nor a repeat, and otherwise does
// nothing.
pub fn taking_back_undoes_recording(edit history: History, vote: Vote) -> Vote? {
  spec before = old history.recorded
  claim if conflicts(vote, before) {
    result is none and history.recorded == before
  } else if ends_after(vote, before) {
    result == vote and history.recorded == before
  } else {
    result is none and history.recorded == before + [vote]
  }

  history.record(vote) catch _ {}
  history.take_back()
}

// My answers depend only on which votes I hold, and not on their order or how they came.
pub proof fn order_is_ignored(a: History, b: History, vote: Vote, round: Round) {
  require every held: Vote { a.recorded.has(held) == b.recorded.has(held) }
  claim (a.check(vote) == :clear) == (b.check(vote) == :clear)
  claim a.earliest_later(round) == b.earliest_later(round)
  claim a.latest_earlier(round) == b.latest_earlier(round)
}

// What I saved loads, and has no vote that I didn't hold. Each one that I did is there, or has one
// there within it and one around it, which share its start if there's no conflict. So the same
// votes conflict as before.
pub proof fn loading_undoes_saving(history: History, saved: [u8], vote: Vote) {
  require history.to_bytes() returns _, saved == history.to_bytes()
  claim History.from_bytes(saved) succeeds
  claim if History.from_bytes(saved) returns loaded {
    stand_in_for(loaded.recorded, history.recorded)
      and (not history.recorded.has(vote)
        or is_between(vote, loaded.recorded)
        or have_conflict(history.recorded, history.recorded))
      and conflicts(vote, loaded.recorded) == conflicts(vote, history.recorded)
  }

  saved_votes_stand_in(saved, history.recorded)
}

// Such a history has the same staircases too, and is in conflict just if mine was.
pub proof fn stand_ins_answer_alike(history: History, loaded: History, round: Round) {
  require stand_in_for(loaded.recorded, history.recorded)
  claim loaded.earliest_later(round) == history.earliest_later(round)
  claim loaded.latest_earlier(round) == history.latest_earlier(round)
  claim (loaded.find_clash() is none) == (history.find_clash() is none)
}

pub spec fn stand_in_for(some_votes: [Vote], all: [Vote]) -> Bool {
  (every vote in some_votes { all.has(vote) }) and every vote in all {
    (any inner in some_votes { inner.start >= vote.start and inner.target <= vote.target })
      and any outer in some_votes { outer.start <= vote.start and outer.target >= vote.target }
  }
}

pub spec fn is_between(vote: Vote, votes: [Vote]) -> Bool {
  (any low in votes { low.start == vote.start and low.target <= vote.target })
    and any high in votes { high.start == vote.start and high.target >= vote.target }
}

// If I sign only what `record` accepts, I never sign two votes that would get me penalized, even if
// I restart from my saved history between them.
pub fn signs_safely(take history: History, first: Vote, second: Vote) -> Bool {
  claim result

  history.record(first) catch _ { return true }
  saved = history.to_bytes()
  var restarted = History.from_bytes(saved) catch _ { return false }
  proof saved_votes_stand_in(saved, history.recorded)
  restarted.record(second) catch _ { return true }
  are_harmless(first, second)
}

// Nor does taking back the recording after it, even if that was refused or was the signed vote
// again, and however often I call it.
pub fn takes_back_safely(take history: History, signed: Vote, unsigned: Vote, next: Vote) -> Bool {
  claim result

  history.record(signed) catch _ { return true }
  history.record(unsigned) catch _ {}
  _ = history.take_back()
  _ = history.take_back()
  history.record(next) catch _ { return true }
  are_harmless(signed, next)
}

// Nor does a move get me penalized again for a vote that the old machine signed, whatever else the
// two machines hold.
pub fn moves_safely(
  take old_machine: History,
  take new_machine: History,
  signed: Vote,
  next: Vote,
) -> Bool {
  claim result

  _ = old_machine.take_in(signed)
  saved = old_machine.to_bytes()
  moved = History.from_bytes(saved) catch _ { return false }
  proof saved_votes_stand_in(saved, old_machine.recorded)
  prove old_machine.recorded.has(signed)
  prove are_harmless(signed, next) or conflicts(next, moved.recorded)
  _ = new_machine.merge(moved)
  new_machine.record(next) catch _ { return true }
  are_harmless(signed, next)
}

fn are_harmless(first: Vote, second: Vote) -> Bool {
  is_nested = (first.start < second.start and second.target < first.target)
    or (second.start < first.start and first.target < second.target)
  not is_nested and (first == second or first.target != second.target)
}

proof fn saved_votes_stand_in(saved: [u8], recorded: [Vote]) {
  claim if saving.saved_steps(saved) is some(steps) and model.stand_for(steps, recorded) {
    stand_in_for(model.corners(steps), recorded)
      and every vote in recorded { is_between(vote, model.corners(steps)) }
  }

  claim if saving.saved_envelope(saved) is some((inner, outer))
      and model.bound(inner, outer, recorded) {
    stand_in_for(model.corners(inner) + model.corners(outer), recorded)
  }

  if saving.saved_steps(saved) is some(steps) { has_corners(steps) }
  if saving.saved_envelope(saved) is some((inner, outer)) {
    has_corners(inner)
    has_corners(outer)
  }
}

proof fn has_corners(steps: [model.ExactStep]) {
  spec corners = model.corners(steps)

  require model.is_rising(steps)

  claim model.are_sound(steps)
  claim every vote: Vote {
    (if model.has_within(steps, vote) {
      any inner in corners { inner.start >= vote.start and inner.target <= vote.target }
    })
      and (if model.has_around(steps, vote) {
        any outer in corners { outer.start <= vote.start and outer.target >= vote.target }
      })
      and if model.covers(steps, vote) { is_between(vote, corners) }
  }
}
