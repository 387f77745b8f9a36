// What a count's patches do, for every Int. A claim's arithmetic is exact, so none of it overflows.

part of proved

import ../delta { Adjustment, Count, count }

pub proof fn count_is_lawful(trial: Trial<Int, Count>) {
  claim passes(count, (a, b) => a == b, trial)
}

// The diff of two counts adds their difference to any count that stays in range, and refuses all
// other numbers.
pub proof fn count_adds_the_difference(before: Int, after: Int, found: Int) {
  require before >= 0, after >= 0, before != after
  claim if diff(count, before, after) returns patch and applied(count, found, patch) returns end {
    if found >= 0 and 0 <= found + after - before <= Int.max_value() {
      end is some(patched) and patched == found + after - before
    } else {
      end is none
    }
  }
}

pub proof fn count_replaces_a_negative(before: Int, after: Int, found: Int) {
  require before < 0 or after < 0, before != after
  claim if diff(count, before, after) returns patch and applied(count, found, patch) returns end {
    end == if found == before { some(after) } else { none }
  }
}

// The harm is stock that's lost, made up or oversold. This covers any amount, whether it was
// composed, inverted, loaded or written by hand.
pub proof fn no_amount_miscounts(change: Adjustment, found: Int) {
  claim if applied(count, found, some(:changed(change))) returns some(patched) {
    found >= 0 and patched >= 0 and patched - found == change.after - change.before
  }
}
