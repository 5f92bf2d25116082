// Why the advice gets under the true limit after only so many cuts.
part of advice

spec fn is_from_range(amount: Int, suspect: Suspect) -> Bool {
  any limit: Size {
    limit <= suspect.high and cuts_down_to(suspect, limit) >= 2 and amount == limit * 4 / 5
  }
}

spec fn gets_under(amount: Int, suspect: Suspect, limit: Int) -> Bool {
  cuts = cuts_down_to(suspect, limit)
  if cuts >= 2 and limit <= suspect.high {
    if suspect.kind is :bytes {
      5 * amount <= 4 * limit
    } else {
      if cuts * limit > 4 * (suspect.high - limit) { amount < limit }
    }
  }
}

spec fn is_within_aim(aim: Int, suspect: Suspect, low: Int) -> Bool {
  cuts = cuts_down_to(suspect, low)
  if cuts >= 2 {
    aim <= if suspect.kind is :bytes { low } else { low + (suspect.high - low) / cuts }
  }
}

// The highest low end under a limit has as many cuts as the limit does, and aims no higher.
proof fn lowest_aim_gets_under(aim: Size, suspect: Suspect, limit: Size) {
  require every clue in suspect.clues { is_within_aim(aim, suspect, clue.low) }
  claim gets_under(aim * 4 / 5, suspect, limit)

  cuts = cuts_down_to(suspect, limit)
  if cuts >= 2 and limit <= suspect.high {
    low = highest_low_up_to(suspect.clues, limit)
    aim_is_under(low, suspect.high, cuts, limit)
  }
}

spec fn highest_low_up_to(clues: [Clue], limit: Int) -> Int {
  claim every clue in clues {
    if clue.low <= limit { clue.low <= result }
  }

  claim result == -1 or any clue in clues { clue.low == result and result <= limit }

  last = clues.last() else return -1
  max(
    highest_low_up_to(clues[..clues.size - 1], limit),
    if last.low <= limit { last.low } else { -1 },
  )
}

proof fn aim_is_under(low: Int, high: Int, cuts: Int, limit: Int) {
  require 0 <= low <= limit <= high, cuts >= 2
  claim if cuts * limit > 4 * (high - limit) { 4 * (low + (high - low) / cuts) < 5 * limit }
}
