// What is typical of a category.

// A rate is a fraction of `full_rate`. It's a power of two so that vector code can shift by it.
pub const rate_bits = 15
pub const full_rate = 1 << rate_bits

pub type Rate = u16 where it <= full_rate

pub data Averages { play_rate: Rate, completion_rate: Rate, dislike_rate: Rate, age_hours: u32 }

// The evidence of many videos, pooled.
pub data RateTally { hits: Int = 0, trials: Int = 0 } where 0 <= hits <= trials

pub data AgeTally { hours: Int = 0, videos: Size = 0 } where 0 <= hours <= videos * u32.max_value()

// Totals over a group of videos.
pub data Tally { plays: RateTally, completions: RateTally, dislikes: RateTally, ages: AgeTally }

// Where a category has no evidence, it takes the whole catalog's average, so that the videos of a
// new category don't start from nothing.
pub fn Averages.of(category: Tally, catalog: Tally) -> Averages {
  Averages {
    play_rate: category.plays.mean() else catalog.plays.mean() else 0,
    completion_rate: category.completions.mean() else catalog.completions.mean() else 0,
    dislike_rate: category.dislikes.mean() else catalog.dislikes.mean() else 0,
    age_hours: category.ages.mean() else catalog.ages.mean() else 0,
  }
}

fn RateTally.mean(self) -> Rate? {
  if @trials == 0 { return none }
  u16(i128(@hits) * full_rate / @trials)
}

fn AgeTally.mean(self) -> u32? {
  if @videos == 0 { return none }
  u32(@hours / @videos)
}
