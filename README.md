# shelf

A Stet package that scores videos by freshness, completion and uncertainty, and fills a shelf with the best of them. It limits each creator's share, reserves room for newcomers, and can give each of them a turn. An editor can pin a video to it. A shelf of 50 from a million videos usually takes a fraction of a millisecond.

## Using it

Add the package to your program with `stet add PATH/TO/THIS/FOLDER video/shelf`.

```stet
import video/shelf { Catalog, Rules, Video, VideoId }

fn main() {
  // A number that's left out is unknown.
  catalog = Catalog.new([
    Video { id: 1, creator: 7, category: 1, age_hours: 90, plays: 5000, finishes: 4000 },
    Video { id: 2, creator: 7, category: 1, age_hours: 90, plays: 5000, finishes: 3900 },
    Video { id: 3, creator: 8, category: 1, age_hours: 90, plays: 9000, finishes: 900 },
    Video { id: 4, creator: 9, category: 1, age_hours: 1 },
  ])

  rules = Rules { size: 3, per_creator: 1, newcomer_slots: 1 }
  blocked = Set.of([VideoId(3)])
  for pick in catalog.fill(rules, blocked) {
    Console.print("{pick.video.id}: {pick.score.total()}, bonus {pick.score.uncertainty_bonus}")
  }
}
```

It prints:

```
1: 14262, bonus 99
4: 10250, bonus 1000
```

| Call | What it does |
|-|-|
| `Catalog.new(videos)` | Takes a snapshot, to use until the numbers change. It fails with `DuplicateId` if two videos share an id. Ages and counts are u32s, and there can be up to 2^31 videos, so that no total overflows. |
| `catalog.fill(rules, blocked, weights)` | Returns the shelf, best first. Each `Pick` has the video, the breakdown of its score, and whether it's a newcomer, a [trial pick](#trial-slots) or [pinned](#a-pin). |
| `catalog.scores(weights)` | Returns every score, in the order of `catalog.videos`. |
| `catalog.explain(position, weights)` | Breaks down the score of any one video. |

Pass `dislikes: 0` for a video that has none. A missing count is unknown, and costs the category's average.

`weights` can be left out. [demo/main.stet](demo/main.stet) prints whole breakdowns: `stet build demo/main.stet -o tmp/demo && tmp/demo`.

## The score

    play_points + completion_points + uncertainty_bonus - age_penalty - dislike_penalty

| Part | What it is | Default in `Weights` |
|-|-|-|
| `play_points` | Points for plays per showing | `play: 10_000` |
| `completion_points` | Points for finishes per play | `completion: 20_000` |
| `dislike_penalty` | Points for dislikes per play | `dislike: 60_000` |
| `age_penalty` | `(play_points + completion_points) * age / (age + half_fade_hours)` | `half_fade_hours: 720` |
| `uncertainty_bonus` | `uncertainty * sqrt(prior_trials / (showings + prior_trials))` | `uncertainty: 1_000` |

The points for a rate are `(weight * hits + average_points * prior_trials) / (trials + prior_trials)`, where `average_points` is the weight times the category's average rate, and `prior_trials` is 50 by default. So a rate with little support stays near the average, and one with a missing count is the average, except as below. Each part is rounded down. [NOTES.md](NOTES.md) has the rules for missing and odd numbers.

For the bonus and for being a newcomer, a video's showings are the largest of its known showings, plays, finishes and dislikes.

**A category's averages.** An average rate is total hits over total trials, in 32,768ths, rounded down. If a category has fewer than 1,000 trials for a rate, the missing ones are made up at the whole catalog's average:

    (hits * 32_768 + catalog_average * (1_000 - trials)) / 1_000

So each trial moves a new category's rate at most 0.1 percentage points from the catalog's. The catalog's average includes that category, and is 0 if there's no evidence anywhere. The play, completion and dislike rates are each judged by their own trials, and no weight changes the 1,000. A category's average age isn't made up in this way.

This rule has two limits. It counts trials and not videos, so one much-played video can still set its category's averages. And the whole catalog's average counts in full however thin it is, so if the catalog has only one play, that one viewer sets it.

**Showings without plays.** A video that's often shown and never played loses its play points, but keeps its category's completion points, however often it's shown. So it can outrank one that people play and seldom finish.

**Dislikes without plays.** If the dislikes are known and the plays are missing or 0, a second penalty is worked out by the same formula, with the dislikes as hits and that largest count as trials. The video pays the larger of that and the usual penalty, which is the average's. No average changes.

This rule is a guess, since the true rate can't be known. Showings usually outnumber plays, so it tends to charge too little: 900 dislikes in 100,000 showings count as 0.9%, even if there were only 900 plays. It can also charge too much, since a video whose only count is its dislikes is taken to be disliked every time. And it doesn't apply once a video has a known play, however many more dislikes it has.

## The shelf

The best newcomers that score at least `newcomer_min_score` take up to `newcomer_slots`, and the best remaining videos, new or not, take the rest. Both rounds skip blocked videos, and creators who have reached `per_creator`. A newcomer is at most 72 hours old and has had at most 1,000 showings, and `Rules` can change both limits.

`newcomer_min_score` is 0 if it's left out, may be negative, and changes no score. A newcomer below it competes for the other slots as any video does, and its pick is still marked as a newcomer. Reserved slots that go unused are filled like the rest.

## Trial slots

The reserved slots go to the same few newcomers at every visit. Trial slots rotate among them all. Prepare a `Rotation` once for a catalog, and give each visit a *turn*, such as a count of visits. It's a u64, and can start anywhere.

**The turn must go up by one** for the videos to take turns. The package can't know which turns you skipped, so their offers are never made. If turns go up in steps, such as 0, 60, 120 from a clock in seconds that's read each minute, one video can be the trial pick every time while the others get no trial. To get a turn from a clock, divide it by the time between readings: here, `seconds / 60` gives 0, 1, 2. If visits are irregular, count them instead, or divide by a period so long that each one has a visit.

```stet
import video/shelf { Catalog, Rotation, Rules, Video }

fn main() {
  // A rotation shares its catalog, so freeze that as you make it. You can still make its calls.
  catalog = Frozen.of(Catalog.new([
    Video { id: 1, creator: 7, category: 1, age_hours: 90, plays: 5000, finishes: 4000 },
    Video { id: 2, creator: 8, category: 1, age_hours: 1 },
    Video { id: 3, creator: 8, category: 1, age_hours: 2 },
    Video { id: 4, creator: 9, category: 1, age_hours: 3 },
  ]))

  rules = Rules { size: 2, per_creator: 1, newcomer_slots: 0 }
  rotation = Rotation.new(catalog, rules, trial_slots: 1)
  Console.print("{rotation.waiting_videos} videos by {rotation.waiting_creators} creators")
  for turn in 0..rotation.cycle {
    trials = rotation.fill(u64(turn), blocked: Set()).filter(pick => pick.is_trial)
    Console.print("turn {turn} tries {trials.map(pick => pick.video.id)}")
  }
}
```

It prints:

```
3 videos by 2 creators
turn 0 tries [2]
turn 1 tries [4]
turn 2 tries [3]
turn 3 tries [4]
```

| Call or field | What it is |
|-|-|
| `Rotation.new(catalog, rules, trial_slots, weights)` | Prepares the turns. `weights` can be left out. |
| `rotation.fill(turn, blocked)` | Returns that turn's shelf, best first. It changes nothing, so visits can share a rotation. |
| `rotation.waiting_videos` | How many videos are *waiting*: newcomers that reach `newcomer_min_score`, blocked or not. |
| `rotation.waiting_creators` | C, the number of creators that have a waiting video. |
| `rotation.cycle` | How many consecutive turns are enough to try every waiting video that stays unblocked. It's C × M ÷ K, rounded up, where M is the most waiting videos that one creator has. It's 0 if K is. |

**Whose turn it is.** Creators take turns, so more uploads win no more trial slots. A turn makes K offers, where K is the least of `trial_slots`, `size` and C, or 0 if `per_creator` is 0. Turn T makes those numbered T × K to T × K + K - 1. With the creators and each one's waiting videos in order of id, offer S goes to the creator at place S mod C, for its video at place (S ÷ C) mod N, where it has N. If that's blocked, the offer passes to the creator's next one that isn't, going round to the start. If they're all blocked, it lapses, and its slot is an ordinary one.

**The shelf.** The offered videos go on first, and have `is_trial` set. They count toward `size` and `per_creator`, but not `newcomer_slots`. Next come any [pinned video](#a-pin) and the reserved slots, as far as there's room, and then the rest. No score changes, and the shelf is still in order of score. If K is 0, it's the shelf of `catalog.fill`.

**The cycle holds for one catalog,** with its rules, weights and trial slots. A refresh needs a new rotation, and can move every place in the lists. **Keep counting turns across refreshes.** If you start again from 0 each time, the creators with the lowest ids get all the trials.

One creator with many waiting videos makes the cycle long, but doesn't delay the others: every creator gets an offer in any C ÷ K consecutive turns, rounded up.

## A pin

To put one video on the shelf whatever its score or age, give its id as the rules' `pin`. There's none if it's left out. It works for `catalog.fill`, and for the turns of a rotation that's prepared with those rules.

```stet
import video/shelf { Catalog, Rules, Video }

fn main() {
  catalog = Catalog.new([
    Video { id: 1, creator: 7, category: 1, age_hours: 90, plays: 5000, finishes: 4000 },
    Video { id: 2, creator: 8, category: 1, age_hours: 90, plays: 5000, finishes: 3900 },
    Video { id: 3, creator: 9, category: 1, age_hours: 90, plays: 9000, finishes: 900 },
  ])

  rules = Rules { size: 2, per_creator: 1, newcomer_slots: 0, pin: 3 }
  for pick in catalog.fill(rules, blocked: Set()) {
    Console.print("{pick.video.id}{if pick.is_pinned { " (pinned)" } else { "" }}")
  }
}
```

It prints:

```
1
3 (pinned)
```

The pinned video goes on after any trial picks, and before the reserved slots are filled. It counts toward `size` and `per_creator`, but not `newcomer_slots`, so a better video may give way to it. It keeps its own score and its place in the order. Its pick has `is_pinned` set, even if it would have got on anyway. If it's also a trial pick, it has both marks and takes one slot. A pin changes no score, no trial pick and none of a rotation's three numbers.

**A pin doesn't always get a slot.** In these cases no pick is marked, and the shelf is as it would be with no pin:
- No video in the catalog has that id.
- The video is blocked.
- `size` or `per_creator` is 0.
- At this turn, other videos' trial picks take the whole shelf, or all the slots that its creator may have. They come first so that the cycle still tries every waiting video. This can't happen if `trial_slots` is below `size` and `per_creator` is at least 2.

## Speed

These are for a million videos, on four cores of a 2.7 GHz Xeon with AVX-512. To measure your own, run `stet build bench/refresh.stet -o tmp/refresh && tmp/refresh`.

| A refresh | Four cores | One core |
|-|-|-|
| `Catalog.new` | 5.4 ms | 18 ms |
| `scores` | 2.1 ms | 8 ms |
| 40 shelves, of which two have 1,000 videos, with earlier picks blocked | 5.8 ms | 17 ms |

The catalog adds 9 MB to the videos' own 48 MB, and about as much again while it's being built.

bench/main.stet times other cases:

| Case | Time |
|-|-|
| A shelf of 50 | 0.1 ms |
| The same, when nearly all are blocked, all tie, or there are too few creators | 12 to 23 ms |
| A shelf of 100,000 | 80 ms |
| `Catalog.new`, when every video has its own category | 150 ms |
| `new`, `scores` and `fill` for ten videos | 7 µs |

bench/turns.stet times trial slots, for a shelf of 50 with 10 reserved slots and 5 trial slots. These are from another machine, with four cores:

| Case | `Rotation.new` | `rotation.fill` | `catalog.fill` |
|-|-|-|-|
| 22,000 videos waiting | 15 ms | 0.06 ms | 0.07 ms |
| The same, when all of them are blocked | | 0.8 ms | 0.4 ms |
| 85,000 videos waiting | 45 ms | 0.07 ms | 0.08 ms |

A turn also looks up each blocked video that an offer passes over.

Finding a pinned video takes up to about 4 ms, in each `catalog.fill` or once in `Rotation.new`. A turn takes as long with a pin as without.

## How it works

- **`Catalog.new`** reads each video once ([survey.stet](survey.stet)). It adds up the categories' counts, checks the ids, and makes a seven-byte *sketch* of the video. Similar sketches are sorted into blocks of 64, and each block has a summary.
- **`scores`** scores every video in SIMD loops ([vector_score.stet](vector_score.stet)).
- **`fill`** turns summaries and sketches into *ceilings*, which no score under its weights can pass ([ceiling.stet](ceiling.stet)). It scores the videos with the highest ceilings, in the same SIMD loops, until no other can reach the shelf. If the ceilings rule out too few, it scores them all ([search.stet](search.stet)). The shelf is exactly the same either way.
- **`Rotation.new`** scores the newcomers, and lists the waiting ones by creator and by score ([queues.stet](queues.stet)). A turn takes its trial and reserved picks from those lists, and searches for the rest as `fill` does.

## What's proved and what's tested

These are proved of the calls themselves, with their SIMD loops, sketches and parallel passes, for any videos, weights and rules. The claims are in [catalog.stet](catalog.stet), [rotation.stet](rotation.stet) and the files of laws that [proved.stet](proved.stet) lists.

**The catalog**
- `Catalog.new` fails exactly when two videos share an id, and names such an id. Otherwise it keeps the videos as they were given.

**Scores**
- `scores`, `explain` and each pick give a video exactly the score of [definition.stet](definition.stet): the whole-number formula in [score.stet](score.stet), with the averages described above, from plain sums over the videos. A breakdown adds up to that score.
- A video's dislike penalty is at least `weight * dislikes / (its largest count + prior_trials)`, rounded down, whichever other counts are missing. But once it has a known play, only one dislike per play counts. So a video with many dislikes and few plays may pay very little.
- Dislikes wear off the bonus. A video with N dislikes gets no more of it than one that was shown N times.
- With everything else equal, extra dislikes raise no video's score, even through the averages. That's for counts that were already known: filling in a missing one can raise a score. And it's about scores, not places: a dislike also raises its category's average, and that of any category with under 1,000 trials. Those are rounded, so it can decide a near tie in the disliked video's favor.
- With everything else equal, a video of known age never scores higher for growing older, whatever happens to the others' ages.

**A new category**
- A category's average rate differs from the whole catalog's by at most 0.1 percentage points for each trial that it has. Rounding down can take off less than one 32,768th more.
- So a few viewers can't lift or sink its videos. Compared with a video's score at the catalog's rates, each of its category's trials is worth at most a thousandth of that rate's weight, and rounding at most 9 points in all. With the default weights, one showing and one play come to under 100 points. That leaves out the category's average age, which one video can set for those with no age.
- With at least 1,000 trials for each rate, a category's videos are scored by its own rates alone.

**A shelf,** with or without trial slots or a pin
- It has no blocked video, no video twice, no creator over the limit, and no more than `size` videos.
- It runs from the highest score to the lowest, and equal scores are in order of id.
- Each pick is one of the catalog's videos, with its own breakdown, and is rightly marked as a newcomer or not, and as pinned or not.
- A pick that `catalog.fill` marks as a newcomer has no more showings, plays, finishes or dislikes than `newcomer_max_showings`.

**Why a video is left off,** if it isn't blocked

Picks *crowd out* a video if they take the whole shelf, or all the slots that its creator may have. *Better* means a higher score, or the same score and a lower id.
- It's only left off if it's crowded out, so no slot stays empty that it could fill.
- It only gives way to better videos, trial picks, the pinned video and newcomers in reserved slots. The reserved slots are those of the shelf's best `newcomer_slots` newcomers that reach `newcomer_min_score` and aren't trial picks or pinned.
- It never gives way to a worse video that's below that minimum, unless that one is pinned.
- A newcomer that reaches the minimum is only left off if better newcomers have all the reserved slots, or if better newcomers, trial picks and the pinned video together crowd it out.
- The pinned video is only left off if trial picks alone crowd it out, which [can happen](#a-pin) at every turn. `catalog.fill` only leaves it off if `size` or `per_creator` is 0.

**Trial slots,** with or without a pin
- The counts of waiting videos and creators, K and the cycle are as described above.
- At every turn, the trial picks are exactly the videos that its offers are for. Each is a waiting video, and no creator has two. `catalog.fill` has none.
- In any run of consecutive turns as long as the cycle, if that isn't 0, each waiting video has a turn at which it's a trial pick unless it's blocked then, whatever else is blocked. That's for one rotation. Across refreshes, a video can go longer than a cycle without a trial, even if you keep counting turns.

**Panics and loops**
- All six calls end. They panic only on a caller's mistake, which is checked at run time: a position that `explain` doesn't have, or more than 2^31 videos.
- Making a value that's out of range is a panic too: a `prior_trials` or `half_fade_hours` of 0; a `size`, `per_creator`, `newcomer_slots` or `trial_slots` outside 0 to 2^56; or a part of a `Breakdown` outside 0 to 131,070.
- To prove that your own calls can't panic, put `claim never panics` on the function that makes them. Stet refuses the catalog's four calls in an importer's file that says `must not panic`, though it accepts them under `must only panic explicitly`.

**Where the proofs stop.** They take the formulas for a score and an average, the meaning of missing numbers ([video.stet](video.stet)), who is a newcomer (`is_newcomer` in [rules.stet](rules.stet)) and which videos a turn offers (`Queues.offer` and `Queues.is_offered` in [queues.stet](queues.stet)) as given. They trust the compiler and Stet's own libraries, and say nothing about time or running out of memory. So these are only tested:
- Those definitions are the ones described above and in NOTES.md. Tests compare them with scores that were worked out by hand, and with a separate plain version in [tests/plain.tests](tests/plain.tests).
- If several ids repeat, `DuplicateId` names the lowest.
- A shelf is the same whatever the order of the videos, and a turn's shelf is that of `catalog.fill` if K is 0.
- A pin that gets no slot leaves the shelf as it would be with no pin.
- On a million videos, test/turns.sh checks that the first C ÷ K turns reach every waiting creator, and that on one core a turn takes at most twice as long as `catalog.fill`. With the lowest-scoring video pinned, it checks that each of the first 1,000 turns has it, and that a turn takes at most half as long again as with no pin.
- test/new_category.sh adds 60 uploads in a new category to a million videos, and checks that their first play wins them no slot and costs them no trial.
- On a likely catalog, `fill` scores few of the videos. test/few_scored.sh counts them for a shelf of 50 from a million, and fails above 1%.
- The built code is right. test/million.sh runs it on a million videos, with and without AVX-512, and compares its scores with `explain` and its shelf with a full sort. It checks three whole refreshes against a checksum from a build that scores every video for every shelf.

The longer arguments are in proofs/: [rounding.stet](proofs/rounding.stet) for the F32 arithmetic, [slack.stet](proofs/slack.stet) for the ceilings, [room.stet](proofs/room.stet) and [rounds.stet](proofs/rounds.stet) for the choice of videos, and [cycle.stet](proofs/cycle.stet) for the turns. `stet doc FILE --code` prints a file without its proofs. The first `stet prove` or release of a program that imports this package proves some of them again, which takes about a minute. The gate doesn't try that, so run slow/importer.sh after changing a proof. It also checks the examples above.
