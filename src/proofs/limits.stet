// Why gathering clues, tightest first, misses no limit.
part of limits

spec fn count_allowing(clues: [Clue], limit: Int) -> Int {
  clues.count(clue => clue.low <= limit <= clue.high)
}

// All of the clues that allow this limit are still left.
spec fn is_untouched(left: [Clue], clues: [Clue], limit: Int) -> Bool {
  count_allowing(left, limit) == count_allowing(clues, limit) and every clue in clues {
    if clue.low <= limit <= clue.high { left.has(clue) }
  }
}

spec fn is_tightest_cover(suspect: Suspect, clues: [Clue], limit: Int) -> Bool {
  covers(suspect, limit, count_allowing(clues, limit)) and every clue in clues {
    if clue.low <= limit <= clue.high { suspect.high <= clue.high }
  }
}

// What one turn of `gather` does to the clues that allow each limit.
proof fn take_tightest(clues: [Clue], high: Size) {
  require every clue in clues { clue.low <= clue.high and high <= clue.high }
  require any clue in clues { clue.high == high }

  spec taken = clues.filter(clue => clue.low <= high)
  spec left = clues.filter(clue => clue.low > high)
  claim every limit: Size { count_allowing(left, limit) <= count_allowing(clues, limit) }
  claim every limit: Size {
    if limit <= high {
      taken.count(clue => clue.low <= limit) == count_allowing(clues, limit)
    }
  }

  claim every limit: Size {
    if limit > high and taken.size < 2 {
      every clue in clues {
        if clue.low <= limit <= clue.high { clue.low > high }
      }
    }
  }

  claim every limit: Size {
    if every clue in clues {
      if clue.low <= limit <= clue.high { clue.low > high }
    } {
      count_allowing(left, limit) == count_allowing(clues, limit)
    }
  }
}
