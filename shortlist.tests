import random
import ./video { VideoId }

test "a shortlist keeps what sorting the whole stream would" (seed: u64) {
  var rng = random.new(seed)
  (size, per_creator) = (rng.below(12), rng.below(4))
  (creators, scores) = (1 << rng.below(7), 1 << rng.below(10))
  var entries = List.filled_by(rng.below(300), position => Entry {
    score: i32(rng.below(scores) - 9),
    id: VideoId(position),
    creator: CreatorId(rng.below(creators)),
    position,
  })

  entries.sort_by(entry => (-entry.score, entry.id))
  var best = List<Entry>()
  for entry in entries {
    if best.size < size and best.count(other => other.creator == entry.creator) < per_creator {
      best.push(entry)
    }
  }

  if rng.chance(0.7) { rng.shuffle(edit entries) } else if rng.chance(0.5) { entries.reverse() }
  var shortlist = Shortlist.new(Limits { size, per_creator })
  for entry in entries {
    if entry.score >= shortlist.min_score() and shortlist.wants(entry) { shortlist.add(entry) }
  }

  expect shortlist.finish() == best
}
