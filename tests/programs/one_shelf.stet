// Fills one shelf from a million likely videos, and scores nothing else, so that
// test/few_scored.sh can count the videos that `fill` scores.

import random
import shelf { Catalog, Rules }
import ../../bench/inputs { likely_videos, rules }

data ShelfNotFull { picks: Size }

// The argument is the newcomers' minimum score.
fn main() {
  newcomer_min_score = Env.args().first()?.to_int() else 0
  var rng = random.new(1)
  catalog = Catalog.new(likely_videos(edit rng))
  picks = catalog.fill(Rules { ..rules, newcomer_min_score }, Set()).size
  if picks < rules.size { fail ShelfNotFull { picks } }
}
