// What growing older is proved to do to a video.

part proofs/age

import ./averages { Averages }
import ./catalog { Catalog }
import ./definition { Measure, averages_for, hits, in_category, score_of, trials }
import ./score { Breakdown, Weights }
import ./video { CategoryId, Video }

// With everything else equal, a video of known age never gains as it, or any other, grows older.
pub proof fn growing_older_never_raises_a_score(
  before: Catalog,
  after: Catalog,
  at: Int,
  weights: Weights,
) {
  require differ_only_in_age(before.videos, after.videos), 0 <= at < before.videos.size
  require before.videos[at].age_hours is some(less)
    and after.videos[at].age_hours is some(more)
    and less <= more

  claim after.scores(weights)[at] <= before.scores(weights)[at]
  claim after.explain(at, weights).total() <= before.explain(at, weights).total()

  (young, older) = (before.videos[at], after.videos[at])
  peers_differ_only_in_age(before.videos, after.videos, young.category)
  ages_change_no_rate(before.videos, after.videos)
  ages_change_no_rate(
    in_category(before.videos, young.category),
    in_category(after.videos, young.category),
  )
  (earlier, later) =
    (averages_for(before.videos, young.category), averages_for(after.videos, young.category))
  age_only_lowers_the_formula(young, older, earlier, weights)
  prove score_of(older, after.videos, weights) <= score_of(young, before.videos, weights)
}

pub spec fn differ_only_in_age(before: [Video], after: [Video]) -> Bool {
  before.size == after.size and every at, video in before {
    after[at] == Video { ..video, age_hours: after[at].age_hours }
  }
}
