// The two rounds in which a shelf is filled, and which videos each of them may take.

import ./rules { Rules, is_newcomer }
import ./selection { Limits }
import ./video { Video }

// Any trial picks and the pinned video are *placed* first. Then the shelf is filled in two rounds.
pub type Round = reserved | open

// These count all that's on the shelf by the end of the round. Placed videos use no reserved slot.
pub fn Round.limits(self, rules: Rules, placed_count: Size) -> Limits {
  Limits {
    size: if self is :reserved {
      min(placed_count + rules.newcomer_slots, rules.size)
    } else {
      rules.size
    },
    per_creator: rules.per_creator,
  }
}

pub fn Round.min_score(self, rules: Rules) -> Int {
  if self is :reserved { rules.newcomer_min_score } else { Int.min_value() }
}

pub fn Round.accepts(self, video: Video, score: i32, rules: Rules) -> Bool {
  score >= @min_score(rules) and (self is :open or is_newcomer(video, rules))
}
