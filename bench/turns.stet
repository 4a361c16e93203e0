// Times a rotation's turns against plain shelves, on a million videos, and checks that every
// waiting creator gets a turn, and that a pinned video is on every shelf.

import random
import shelf { Catalog, CreatorId, Pick, Rotation, Rules, Video, VideoId }
import ./inputs { likely_videos, rules, video_count, younger_videos }
import ./plain { is_newcomer }
import ./timing { median, time_both }

const trial_slots = 5
const timed_turns = 1000
const spammer = CreatorId(1 << 32)

type WrongAnswer = too_few_trial_picks | creator_missed | pin_missed | turns_are_slow

// With the argument `strict`, it also fails if a turn takes over twice as long as a shelf, or if
// a pin makes it take half as long again.
fn main() {
  var rng = random.new(1)
  videos = likely_videos(edit rng)
  catalog = Frozen.of(Catalog.new(videos))
  rotation = prepare("likely videos", catalog, rules)
  check_every_creator(rotation)
  compare(rotation, Set())
  check_pin(rotation)
  compare(rotation, Set.of(videos.filter(is_newcomer).map(video => video.id)))
  compare(prepare("no reserved slots", catalog, Rules { ..rules, newcomer_slots: 0 }), Set())

  // These creators can fill the reserved slots, but not those and the trial slots together.
  flooded = videos.map(video => {
    if is_newcomer(video) { Video { ..video, creator: video.creator % 6 } } else { video }
  })

  compare(prepare("a flood from six creators", Frozen.of(Catalog.new(flooded)), rules), Set())

  // One creator has most of the newcomers, and they're all blocked.
  spammed = videos.map(video => {
    if is_newcomer(video) and video.id % 10 > 0 {
      Video { ..video, creator: spammer }
    } else {
      video
    }
  })

  compare(
    prepare("a flood from one creator", Frozen.of(Catalog.new(spammed)), rules),
    Set.of(spammed.filter(video => video.creator == spammer).map(video => video.id)),
  )

  rng = random.new(1)
  younger = Frozen.of(Catalog.new(younger_videos(edit rng)))
  crowded = prepare("younger videos", younger, rules)
  check_every_creator(crowded)
  compare(crowded, Set())
  check_pin(crowded)
}

fn prepare(name: Str, catalog: Frozen<Catalog>, shelf_rules: Rules) -> Rotation {
  start = Clock.monotonic()
  rotation = Rotation.new(catalog, shelf_rules, trial_slots)
  Console.print("{name}: prepared in {(Clock.monotonic() - start).ms()} ms")
  Console.print(
    "  {rotation.waiting_videos} videos by {rotation.waiting_creators} creators, cycle {rotation.cycle}"
  )
  rotation
}

fn check_every_creator(rotation: Rotation) {
  var tried = Set<CreatorId>()
  for turn in 0..rotation.waiting_creators.ceil_div(trial_slots) {
    trials = rotation.fill(u64(turn), Set()).filter(pick => pick.is_trial)
    if trials.size != trial_slots { fail WrongAnswer.too_few_trial_picks }
    tried.extend(trials.map(pick => pick.video.creator))
  }

  var waiting = Set<CreatorId>()
  for at, score in rotation.catalog.scores() {
    video = rotation.catalog.videos[at]
    if is_newcomer(video) and score >= rules.newcomer_min_score { waiting.add(video.creator) }
  }

  if tried != waiting { fail WrongAnswer.creator_missed }
}

fn compare(rotation: Rotation, blocked: Set<VideoId>) {
  (turn, shelf) = time_both(
    timed_turns,
    run => rotation.fill(u64(run), blocked),
    _ => rotation.catalog.fill(rotation.rules, blocked),
  )

  Console.print(
    "  with {blocked.size} blocked, a turn takes {turn.micros()} µs and a shelf {shelf.micros()} µs"
  )
  if is_strict() and turn > shelf * 2 { fail WrongAnswer.turns_are_slow }
}

// Pins a video with the lowest score, and times the turns against those of the same rotation
// without it.
fn check_pin(unpinned: Rotation) {
  catalog = unpinned.catalog
  worst = catalog.scores().find_min_by(score => score) else panic("the catalog isn't empty")
  pin = catalog.videos[worst].id
  pinned = prepare("the same with a pin", catalog, Rules { ..rules, pin })
  for turn in 0..timed_turns { check_marked(pinned.fill(u64(turn), Set()), pin) }

  (turn, usual) = time_both(
    timed_turns,
    run => pinned.fill(u64(run), Set()),
    run => unpinned.fill(u64(run), Set()),
  )

  Console.print("  a turn takes {turn.micros()} µs, and {usual.micros()} µs with no pin")
  if is_strict() and turn * 2 > usual * 3 { fail WrongAnswer.turns_are_slow }

  // The last video takes the longest to find.
  last = catalog.videos[video_count - 1].id
  shelves = List.filled_by(9, _ => {
    start = Clock.monotonic()
    check_marked(catalog.fill(Rules { ..rules, pin: last }, Set()), last)
    Clock.monotonic() - start
  })

  Console.print("  a shelf takes {median(shelves).micros()} µs with the last video pinned")
}

fn check_marked(picks: [Pick], pin: VideoId) {
  marked = picks.filter(pick => pick.is_pinned).map(pick => pick.video.id)
  if picks.size != rules.size or marked != [pin] { fail WrongAnswer.pin_missed }
}

fn is_strict() -> Bool { Env.args().any(arg => arg == "strict") }
