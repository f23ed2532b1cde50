// The votes of a history in conflict, apart from the recent ones.

import ./counts { plus }
import ./envelopes { Envelope }
import ./model { has_around, has_within, is_rising, keeps }
import ./runs { Run }
import ./stairs { Stairs }
import ./votes { Round, Vote }

// They begin as any two sets of stairs, either of which may have innermost and outermost votes.
// Sifting those into an envelope may go vote by vote, so it's put off until there's a vote to add.
pub type Settled = unsifted(Stairs, Stairs) | envelope(Envelope)

pub inline fn Settled.first(self) -> read Stairs {
  match self {
    :unsifted(first, _) => first
    :envelope(envelope) => envelope.inner
  }
}

pub inline fn Settled.second(self) -> read Stairs {
  match self {
    :unsifted(_, second) => second
    :envelope(envelope) => envelope.outer
  }
}

pub fn Settled.heap_size(self) -> Int { @first().heap_size() + @second().heap_size() }

pub fn Settled.page_count(self) -> Int { plus(@first().page_count(), @second().page_count()) }

pub fn Settled.pages_between(self, from: Round, to: Round) -> Int {
  proved require @is_valid()

  plus(@first().pages_between(from, to), @second().pages_between(from, to))
}

// Returns the envelope of these votes and the other's.
pub fn Settled.join(self, other: Envelope) -> Envelope {
  proved require @is_valid() and other.is_valid()
  claim result.is_valid() and result.is_narrow() and every vote: Vote {
    has_within(result.inner.steps(), vote)
        == (@has_within(vote) or has_within(other.inner.steps(), vote))
      and has_around(result.outer.steps(), vote)
        == (@has_around(vote) or has_around(other.outer.steps(), vote))
      and if result.keeps(vote) { @keeps(vote) or other.keeps(vote) }
  }

  match self {
    :unsifted(first, second) => Envelope.sifted_from(first, second).join(other)
    :envelope(envelope) => envelope.join(other)
  }
}

pub fn Settled.add(edit self, run: Run) {
  proved require @is_valid() and is_rising(run.steps())
  claim @is_valid() and every vote: Vote {
    (if (old self).has_within(vote) or has_within(run.steps(), vote) { @has_within(vote) })
      and (if (old self).has_around(vote) or has_around(run.steps(), vote) { @has_around(vote) })
      and if @keeps(vote) { (old self).keeps(vote) or keeps(run.steps(), vote) }
  }

  match edit self {
    :unsifted(first, second) => {
      var envelope = Envelope.sifted_from(first, second)
      self = :unsifted(Stairs.new(), Stairs.new())  // This frees their pages before more are added.
      envelope.add(run)
      self = :envelope(envelope)
    }
    :envelope(envelope) => envelope.add(run)
  }
}

pub spec fn Settled.is_valid(self) -> Bool {
  match self {
    :unsifted(first, second) => first.is_valid() and second.is_valid()
    :envelope(envelope) => envelope.is_valid() and envelope.is_narrow()
  }
}

pub spec fn Settled.has_within(self, vote: Vote) -> Bool {
  has_within(@first().steps(), vote)
    or (self is :unsifted(_, _) and has_within(@second().steps(), vote))
}

pub spec fn Settled.has_around(self, vote: Vote) -> Bool {
  has_around(@second().steps(), vote)
    or (self is :unsifted(_, _) and has_around(@first().steps(), vote))
}

pub spec fn Settled.keeps(self, vote: Vote) -> Bool {
  keeps(@first().steps(), vote) or keeps(@second().steps(), vote)
}
