// Fills one shelf from the million videos of refresh.stet, and scores nothing else, so that
// test/few_scored.sh can count the videos that `fill` scores.

import random
import shelf { Catalog, Rules }
import ./refresh { any_video, video_count }

data ShelfNotFull { picks: Size }

// The argument is the newcomers' minimum score.
fn main() {
  newcomer_min_score = Env.args().first()?.to_int() else 0
  var rng = random.new(1)
  catalog = Catalog.new(List.filled_by(video_count, _ => any_video(edit rng)))
  rules = Rules { size: 50, per_creator: 2, newcomer_slots: 10, newcomer_min_score }
  picks = catalog.fill(rules, Set()).size
  if picks < rules.size { fail ShelfNotFull { picks } }
}
