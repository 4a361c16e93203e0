// The plain version: slow, obvious, and sharing only its types with the package.

import shelf { Breakdown, CreatorId, Pick, Rules, Video, VideoId, Weights }

type Measure = play | completion | dislike

// Returns the hits and the trials.
fn counts(video: Video, measure: Measure) -> (Int, Int) {
  pair = match measure {
    :play => (video.plays, video.showings)
    :completion => (video.finishes, video.plays)
    :dislike => (video.dislikes, video.plays)
  }

  hits = pair.0 else return (0, 0)
  trials = pair.1 else return (0, 0)
  (Int(min(hits, trials)), Int(trials))
}

fn peers_of(video: Video, videos: [Video]) -> List<Video> {
  videos.filter(other => other.category == video.category)
}

fn totals(videos: [Video], measure: Measure) -> (Int, Int) {
  (videos.sum(video => counts(video, measure).0), videos.sum(video => counts(video, measure).1))
}

// A category with fewer than 1,000 trials gets the rest at the average of all the videos.
fn average_rate(video: Video, videos: [Video], measure: Measure) -> Int {
  (all_hits, all_trials) = totals(videos, measure)
  overall = if all_trials > 0 { all_hits * 32_768 / all_trials } else { 0 }
  (hits, trials) = totals(peers_of(video, videos), measure)
  missing = max(1000 - trials, 0)
  (hits * 32_768 + overall * missing) / (trials + missing)
}

// It's over the video's category, or else over all the videos.
fn average_age(video: Video, videos: [Video]) -> Int {
  var ages = peers_of(video, videos).filter_map(other => other.age_hours)
  if ages.is_empty() { ages = videos.filter_map(other => other.age_hours) }
  if ages.is_empty() { 0 } else { ages.sum(hours => Int(hours)) / ages.size }
}

fn formula(hits: Int, trials: Int, rate: Int, weight: Int, prior: Int) -> Int {
  (weight * hits + prior * (weight * rate / 32_768)) / (trials + prior)
}

fn points(video: Video, videos: [Video], measure: Measure, weight: Int, prior: Int) -> Int {
  (hits, trials) = counts(video, measure)
  formula(hits, trials, average_rate(video, videos, measure), weight, prior)
}

fn dislike_penalty(video: Video, videos: [Video], weight: Int, prior: Int) -> Int {
  first = points(video, videos, :dislike, weight, prior)
  if video.dislikes is some(dislikes) and (video.plays is none or video.plays == 0) {
    rate = average_rate(video, videos, :dislike)
    max(first, formula(dislikes, times_seen(video), rate, weight, prior))
  } else {
    first
  }
}

fn times_seen(video: Video) -> Int {
  var most = 0
  for count in [video.showings, video.plays, video.finishes, video.dislikes] {
    if count is some(known) and known > most { most = known }
  }

  most
}

pub fn breakdown(video: Video, videos: [Video], weights: Weights) -> Breakdown {
  prior = Int(weights.prior_trials)
  play_points = points(video, videos, :play, weights.play, prior)
  completion_points = points(video, videos, :completion, weights.completion, prior)
  age = if video.age_hours is some(hours) { Int(hours) } else { average_age(video, videos) }

  Breakdown {
    play_points,
    completion_points,
    uncertainty_bonus: (
      Int(weights.uncertainty).pow(2) * prior / (prior + times_seen(video))
    ).isqrt(),
    age_penalty: (play_points + completion_points) * age / (age + weights.half_fade_hours),
    dislike_penalty: dislike_penalty(video, videos, weights.dislike, prior),
  }
}

pub fn score(video: Video, videos: [Video], weights: Weights) -> Int {
  parts = breakdown(video, videos, weights)
  gains = parts.play_points + parts.completion_points + parts.uncertainty_bonus
  gains - (parts.age_penalty + parts.dislike_penalty)
}

pub fn is_newcomer(video: Video, rules: Rules) -> Bool {
  age = video.age_hours else return false
  age <= rules.newcomer_max_age_hours and times_seen(video) <= rules.newcomer_max_showings
}

// Starts with any offered videos. Then fills one slot at a time, with the pinned video if it's
// allowed on, and otherwise with the best video that may have the slot.
pub fn fill(
  videos: [Video],
  scores: [Int],
  rules: Rules,
  blocked: Set<VideoId>,
  offered: [Video] = [],
) -> List<Video> {
  order = List.filled_by(videos.size, at => at).sorted_by(at => (-scores[at], videos[at].id))
  ranked = order.map(at => videos[at])
  too_low =
    Set.of(order.filter(at => scores[at] < rules.newcomer_min_score).map(at => videos[at].id))
  var chosen = copy offered, reserved_left = Int(rules.newcomer_slots)
  while chosen.size < rules.size {
    allowed = ranked.filter(video => {
      not blocked.has(video.id)
        and not chosen.any(other => other.id == video.id)
        and chosen.count(other => other.creator == video.creator) < rules.per_creator
    })

    best = allowed.first() else break
    newcomer = allowed.first_where(video => is_newcomer(video, rules) and not too_low.has(video.id))
    if allowed.first_where(video => rules.pin == video.id) is some(pinned) {
      chosen.push(pinned)
    } else {
      chosen.push(if reserved_left > 0 { newcomer else best } else { best })
      reserved_left -= 1
    }
  }

  ranked.filter(video => chosen.has(video))
}

pub fn picks(
  videos: [Video],
  rules: Rules,
  blocked: Set<VideoId>,
  weights: Weights,
  offered: [Video] = [],
) -> List<Pick> {
  scores = videos.map(video => score(video, videos, weights))
  fill(videos, scores, rules, blocked, offered).map(video => Pick {
    video,
    score: breakdown(video, videos, weights),
    is_newcomer: is_newcomer(video, rules),
    is_trial: offered.has(video),
    is_pinned: rules.pin == video.id,
  })
}

// `per_turn` is the number of offers that a turn makes.
pub data Turns { waiting: List<Video>, creators: List<CreatorId>, per_turn: Int, cycle: Int }

pub fn turns(videos: [Video], rules: Rules, trial_slots: Int, weights: Weights) -> Turns {
  waiting = videos.filter(video => {
    is_newcomer(video, rules) and score(video, videos, weights) >= rules.newcomer_min_score
  })

  creators = Set.of(waiting.map(video => video.creator)).keys().sorted()
  most = creators.map(creator => waiting.count(video => video.creator == creator)).max() else 0
  var per_turn = [trial_slots, rules.size, creators.size].min() else 0, cycle = 0
  if rules.per_creator == 0 { per_turn = 0 }
  while per_turn > 0 and cycle * per_turn < creators.size * most { cycle += 1 }
  Turns { waiting, creators, per_turn, cycle }
}

pub fn Turns.offered(self, turn: u64, blocked: Set<VideoId>) -> List<Video> {
  var offered = List<Video>(), offer = i128(turn) * @per_turn
  for _ in 0..@per_turn {
    creator = @creators[Int(offer % @creators.size)]
    var own = @waiting.filter(video => video.creator == creator).sorted_by(video => video.id)
    own.rotate_left(Int(offer / @creators.size % own.size))
    offered.extend(own.filter(video => not blocked.has(video.id)).first_items(1))
    offer += 1
  }

  offered
}
