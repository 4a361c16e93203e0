// What is typical of a category.

// A rate is a fraction of `full_rate`. It's a power of two so that vector code can shift by it.
pub const rate_bits = 15
pub const full_rate = 1 << rate_bits

// A category needs this many trials for its own rate to count in full.
pub const enough_trials = 1000

pub type Rate = u16 where it <= full_rate

pub data Averages { play_rate: Rate, completion_rate: Rate, dislike_rate: Rate, age_hours: u32 }

// The evidence of many videos, pooled.
pub data RateTally { hits: Int = 0, trials: Int = 0 } where 0 <= hits <= trials

pub data AgeTally { hours: Int = 0, videos: Size = 0 } where 0 <= hours <= videos * u32.max_value()

// Totals over a group of videos.
pub data Tally { plays: RateTally, completions: RateTally, dislikes: RateTally, ages: AgeTally }

// A new category leans on the whole catalog's averages, so that its videos don't start from
// nothing, and its first few viewers don't decide their scores.
pub fn Averages.of(category: Tally, catalog: Tally) -> Averages {
  Averages {
    play_rate: category.plays.topped_up_mean(catalog.plays),
    completion_rate: category.completions.topped_up_mean(catalog.completions),
    dislike_rate: category.dislikes.topped_up_mean(catalog.dislikes),
    age_hours: category.ages.mean() else catalog.ages.mean() else 0,
  }
}

// Any trials that are missing from `enough_trials` are made up at the catalog's rate.
fn RateTally.topped_up_mean(self, catalog: RateTally) -> Rate {
  if @trials >= enough_trials { return @mean() }
  u16((@hits * full_rate + Int(catalog.mean()) * (enough_trials - @trials)) / enough_trials)
}

fn RateTally.mean(self) -> Rate {
  if @trials == 0 { return 0 }
  u16(i128(@hits) * full_rate / @trials)
}

fn AgeTally.mean(self) -> u32? {
  if @videos == 0 { return none }
  u32(@hours / @videos)
}
