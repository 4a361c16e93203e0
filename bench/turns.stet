// Times a rotation's turns against plain shelves, on a million videos, and checks that every
// waiting creator gets a turn.

import random
import shelf { Catalog, CreatorId, Rotation, Rules, Video, VideoId }
import ./main { is_newcomer, rules, typical_video }
import ./refresh { any_video, video_count }

const trial_slots = 5
const timed_turns = 1000
const spammer = CreatorId(1 << 32)

type WrongAnswer = too_few_trial_picks | creator_missed | turns_are_slow

// With the argument `strict`, it also fails if a turn takes over twice as long as a shelf.
fn main() {
  var rng = random.new(1)
  videos = List.filled_by(video_count, _ => any_video(edit rng))
  catalog = Frozen.of(Catalog.new(videos))
  rotation = prepare("refresh.stet's videos", catalog, rules)
  check_every_creator(rotation)
  compare(rotation, Set())
  compare(rotation, Set.of(videos.filter(is_newcomer).map(video => video.id)))
  compare(prepare("no reserved slots", catalog, Rules { ..rules, newcomer_slots: 0 }), Set())

  // These creators can fill the reserved slots, but not those and the trial slots together.
  flooded = videos.map(video => {
    if is_newcomer(video) { Video { ..video, creator: video.creator % 6 } } else { video }
  })

  compare(prepare("a flood from six creators", Frozen.of(Catalog.new(flooded)), rules), Set())

  // One creator has most of the newcomers, and they're all blocked.
  spammed = videos.map(video => {
    if is_newcomer(video) and video.id % 10 > 0 {
      Video { ..video, creator: spammer }
    } else {
      video
    }
  })

  compare(
    prepare("a flood from one creator", Frozen.of(Catalog.new(spammed)), rules),
    Set.of(spammed.filter(video => video.creator == spammer).map(video => video.id)),
  )

  rng = random.new(1)
  younger = Frozen.of(Catalog.new(List.filled_by(video_count, _ => typical_video(edit rng))))
  crowded = prepare("main.stet's videos", younger, rules)
  check_every_creator(crowded)
  compare(crowded, Set())
}

fn prepare(name: Str, catalog: Frozen<Catalog>, shelf_rules: Rules) -> Rotation {
  start = Clock.monotonic()
  rotation = Rotation.new(catalog, shelf_rules, trial_slots)
  Console.print("{name}: prepared in {(Clock.monotonic() - start).ms()} ms")
  Console.print(
    "  {rotation.waiting_videos} videos by {rotation.waiting_creators} creators, cycle {rotation.cycle}"
  )
  rotation
}

fn check_every_creator(rotation: Rotation) {
  var tried = Set<CreatorId>()
  for turn in 0..rotation.waiting_creators.ceil_div(trial_slots) {
    trials = rotation.fill(u64(turn), Set()).filter(pick => pick.is_trial)
    if trials.size != trial_slots { fail WrongAnswer.too_few_trial_picks }
    tried.extend(trials.map(pick => pick.video.creator))
  }

  var waiting = Set<CreatorId>()
  for at, score in rotation.catalog.scores() {
    video = rotation.catalog.videos[at]
    if is_newcomer(video) and score >= rules.newcomer_min_score { waiting.add(video.creator) }
  }

  if tried != waiting { fail WrongAnswer.creator_missed }
}

// The two kinds of call alternate, so the machine's speed and load affect their medians alike.
fn compare(rotation: Rotation, blocked: Set<VideoId>) {
  var turns = List<Duration>(), shelves = List<Duration>()
  for turn in 0..timed_turns {
    start = Clock.monotonic()
    _ = rotation.fill(u64(turn), blocked)
    middle = Clock.monotonic()
    _ = rotation.catalog.fill(rotation.rules, blocked)
    shelves.push(Clock.monotonic() - middle)
    turns.push(middle - start)
  }

  (turn, plain) = (turns.sorted()[timed_turns / 2], shelves.sorted()[timed_turns / 2])
  Console.print(
    "  with {blocked.size} blocked, a turn takes {turn.micros()} µs and a shelf {plain.micros()} µs"
  )
  if Env.args().any(arg => arg == "strict") and turn > plain * 2 { fail WrongAnswer.turns_are_slow }
}
