// An operator's guard for two validators, which records each vote before it's signed.

import staircase { History, Round, Vote }

fn offer(edit histories: Map<Text, History>, validator: Str, start: Round, target: Round) {
  vote = Vote.of(start, target) else {
    Console.print("{validator}: {start}->{target} isn't a vote, since it ends before it starts")
    return
  }

  histories.get_or_insert(validator, History.new()).record(vote) catch conflict {
    Console.print("{validator}: refused, as {conflict}")
    return
  }

  // A real operator would store the history's `to_bytes()` here, and only then sign.
  Console.print("{validator}: {vote} may be signed")
}

fn main() {
  // Ada voted in every round for three years, apart from one outage.
  var ada = History.new()
  for start in Round(0)..250_000 {
    if not (70_000 <= start < 70_050) { ada.record(Vote { start, target: start + 1 }) }
  }

  saved = ada.to_bytes()
  Console.print("ada: three years of votes are saved in {saved.size} bytes")

  var histories = Map<Text, History>()
  histories["ada"] = History.from_bytes(saved)
  offer(edit histories, "ada", 250_000, 250_001)  // Her next vote
  offer(edit histories, "ada", 1234, 1235)        // A repeat
  offer(edit histories, "ada", 70_010, 70_020)    // A vote within the outage
  offer(edit histories, "ada", 70_012, 70_013)
  offer(edit histories, "ada", 1234, 250_002)
  offer(edit histories, "ada", 250_001, 250_001)
  offer(edit histories, "bo", 1234, 250_002)  // Bo has a history of his own.
  offer(edit histories, "bo", 9, 3)
}
