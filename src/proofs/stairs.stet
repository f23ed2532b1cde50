// What follows from the stairs' being valid.

part of stairs

// The writer ends where the last step before the top one does, and each part of the steps rises.
proof fn parts(stairs: Stairs) {
  spec writer = stairs.overlay.writer
  spec written = stairs.shelves.steps() + writer.steps()

  require stairs.is_intact()

  claim writer.end == (written.last()?.latest else stairs.shelves.origin())
  claim is_rising(stairs.shelves.steps()) and stairs.shelves.starts_at_origin()
  claim stairs.overlay.top_follows() and is_rising(writer.steps())

  prove stairs.steps() == written + stairs.overlay.top_steps()
  model.rising_split(written, stairs.overlay.top_steps())
  sheets.last_ends(stairs.shelves.sheets(), stairs.shelves.origin())
  if writer.count > 0 {
    shape = writer.last_shape
    model.spaced_item(
      shape.step(writer.written),
      shape.rise + shape.width,
      writer.count,
      writer.count - 1,
    )
  }
}

// A streak goes on from the last step.
pub proof fn streak_rises(stairs: Stairs, streak_end: Round) {
  spec steps = stairs.steps_to(streak_end)

  require stairs.is_valid(), stairs.allows(streak_end)

  claim is_rising(steps) and (steps.size == 0) == (stairs.steps().size == 0)
  claim steps.size == 0 or steps[0].start == stairs.shelves.origin()
  claim if streak_end != closed {
    steps.size > 0 and steps[steps.size - 1].latest == streak_end
  }

  parts(stairs)
  if stairs.is_open() { model.plain_rises(stairs.overlay.writer.end, streak_end) }
}

// It's one plain step longer when it ends a round later.
pub proof fn streak_grows(stairs: Stairs, streak_end: Round) {
  spec steps = stairs.steps_to(streak_end)

  require stairs.is_valid(), stairs.allows(streak_end), streak_end < closed

  claim not stairs.is_closed() and stairs.allows(u64(streak_end + 1))
  claim stairs.steps_to(u64(streak_end + 1)) == steps + [model.plain_step(streak_end)]
  claim steps.size > 0 and steps[steps.size - 1].start < streak_end
}

// A clear vote leaves the stairs valid if they still know where they start and end.
proof fn stay_valid(before: Stairs, after: Stairs, vote: Vote) {
  require before.is_valid(), after.is_joined(), is_added(before.steps(), vote, after.steps())
  require before.steps().size > 0,
    after.shelves.origin() == min(before.shelves.origin(), vote.start)
  claim after.is_intact()
  claim after.steps()[after.steps().size - 1].start
    == max(before.steps()[before.steps().size - 1].start, vote.start)

  model.with_vote_rises(before.steps(), vote)
}

// So does one that's filled in, and the streak still goes on from them.
proof fn stay_valid_if_filled(before: Stairs, after: Stairs, vote: Vote, streak_end: Round) {
  require before.is_valid(), before.allows(streak_end), after.is_joined()
  require is_filled(before.steps(), vote, after.steps())
  require after.shelves.origin() == min(before.shelves.origin(), vote.start)
  require after.overlay == Overlay {
    ..before.overlay,
    writer: Writer { ..before.overlay.writer, written: after.overlay.writer.written },
  }

  require after.overlay.writer.written == before.overlay.writer.written
    or (after.overlay.writer.written < before.overlay.writer.written
      and before.overlay.writer.count == 0
      and before.overlay.writer.written > vote.start)
  claim after.has_taken(before, vote, streak_end)

  stay_valid(before, after, vote)
  model.rising_ends(before.steps())
  streak_rises(before, streak_end)
  streak = before.streak(streak_end)
  model.fill_within([], before.steps(), streak, vote, after.steps())
  prove before.overlay.top is not none
    or after.overlay.writer.newest_start() == before.overlay.writer.newest_start()
}
