# shelf

This Stet package chooses the videos for a *shelf*, which is a short list of recommendations, such as a row on a home page. It's for a team that has many videos, knows roughly how each has been received, and wants to show the best without shutting out new uploads.

It scores each video by how fresh it is and how often it's played, finished and disliked. Then it fills the shelf with the best, leaves off the videos that you've blocked, and limits each creator's share. A shelf of 50 from a million videos usually takes a fraction of a millisecond.

A young video that few people have seen is a *newcomer*, and you can reserve slots for the best newcomers. You can also add [trial slots](#trial-slots), which go to the newcomers in turn, and [pin](#a-pin) one video to the shelf.

## From videos to a shelf

Add the package to your program with `stet add PATH/TO/THIS/FOLDER video/shelf`. Put your videos in a `Catalog`, describe the shelf in `Rules`, and call `fill`.

```stet
import video/shelf { Catalog, Rules, Video, VideoId }

fn main() {
  // A number that's left out is unknown.
  catalog = Catalog.new([
    Video { id: 1, creator: 7, category: 1, age_hours: 90, plays: 5000, finishes: 4000 },
    Video { id: 2, creator: 7, category: 1, age_hours: 90, plays: 5000, finishes: 3900 },
    Video { id: 3, creator: 8, category: 1, age_hours: 90, plays: 9000, finishes: 900 },
    Video { id: 4, creator: 9, category: 1, age_hours: 1 },
  ])

  rules = Rules { size: 3, per_creator: 1, newcomer_slots: 1 }
  blocked = Set.of([VideoId(3)])
  for pick in catalog.fill(rules, blocked) {
    Console.print("{pick.video.id}: {pick.score.total()}, bonus {pick.score.uncertainty_bonus}")
  }
}
```

It prints:

```
1: 14262, bonus 99
4: 10250, bonus 1000
```

Each line is a *pick*, with its id, its score and one part of that score. Video 1 is the best. Video 2 is left off because its creator may have only one slot, and video 3 is blocked, so the third slot stays empty. Video 4 is a newcomer, and gets the whole bonus for not having been seen.

A video can have an age and four counts: `showings` (how often it was put in front of someone), `plays`, `finishes` and `dislikes`. **Pass `dislikes: 0` for a video that has none.** A missing count is unknown, so the video is charged its category's average.

A catalog is a snapshot, so fill shelves from it until the numbers change, and then make a new one.

## What's proved and what's only tested

Stet proves the following for any videos, weights and rules. The proofs are about the real calls, with their SIMD loops and parallel passes.

**The catalog and its scores**
- `Catalog.new` fails exactly when two videos share an id, and names such an id. Otherwise it keeps the videos as they were given.
- Every call gives a video exactly the whole-number score that [definition.stet](definition.stet) defines, and its breakdown adds up to that score.
- With everything else equal, extra dislikes raise no video's score, if their count was already known. Nor does a video of known age score higher for growing older.
- A video pays for its dislikes, whichever other counts are missing, and they wear off its bonus. [The score](#the-score) says by how much.
- A category's first few viewers barely move its rates or its videos' scores, and a well-watched category is scored by its own rates alone. [The score](#the-score) has those bounds too.

**Every shelf,** with or without trial slots or a pin
- It has no blocked video, no video twice, no creator over the limit, and no more videos than its size.
- It runs from the highest score to the lowest, and a tie goes to the lower id.
- Each pick is one of the catalog's videos, with its own breakdown, and is rightly marked as a newcomer or not, and as pinned or not. No count of a newcomer that `catalog.fill` picks is above the limit on showings.
- A video that isn't blocked is only left off if other picks *crowd it out*, by taking the whole shelf or all the slots that its creator may have.
- It only gives way to better videos, trial picks, the pinned video and newcomers in reserved slots. It never gives way to a worse video that's below the newcomers' minimum score, unless that one is pinned.
- A newcomer that reaches the minimum is only left off if better newcomers have all the reserved slots, or if they, the trial picks and the pinned video together crowd it out.
- A pinned video that isn't blocked is only left off if the size or the creator limit is 0, or if trial picks alone crowd it out.

**Trial slots**
- A rotation's counts and its cycle are as [described below](#trial-slots). Each turn's trial picks are exactly the waiting videos that it offers, and no creator has two. `catalog.fill` has none.
- Within one rotation, any run of consecutive turns as long as the cycle, if that isn't 0, tries every waiting video that stays unblocked, whatever else is blocked.

**All six calls end,** and they only panic on [a caller's mistake](#sizes-and-panics).

The proofs trust the compiler and Stet's own libraries, and say nothing about time or running out of memory. **These are only tested:**
- The definitions that the proofs start from are the ones described here and in [NOTES.md](NOTES.md). They're the formulas for a score and an average, the meaning of missing numbers, who is a newcomer, and which videos a turn offers. Tests compare them with worked cases and with a separate [plain version](tests/plain.tests).
- If several ids repeat, the failure names the lowest.
- A shelf is the same whatever the order of the videos. A turn that makes no offers gives the shelf of `catalog.fill`.
- A pin changes no trial pick and none of a rotation's numbers, and a pin that gets no slot changes nothing.
- The built code is right on a million videos, with and without AVX-512. The scripts in test/ compare its shelves with a full sort, and try turns, a pin and a new category at that size.
- It's fast at that size. A likely shelf of 50 scores at most 1% of the videos. On one core, a turn takes at most twice as long as `catalog.fill`, and a pin adds at most half to a turn.

## Limits and warnings

### Scores
- **A video that's never played can outrank one that is.** It loses its play points, but keeps its category's completion points however often it's shown. So it can beat a video that people play and seldom finish.
- **A video with few plays may pay very little for many dislikes.** Once it has a known play, only one dislike per play counts.
- **Dislikes without plays are charged by a guess.** It tends to be too low: 900 dislikes in 100,000 showings count as 0.9%, even if there were only 900 plays. It can also be too high, since a video whose only count is its dislikes is taken to be disliked every time.
- **Filling in a missing count of dislikes can raise a score,** since the video was paying the average.
- **A dislike can win a near tie,** though no score rises. It also raises the average of its own category, and of any that has few plays, and the rounding can favor the disliked video.
- **One video can set its category's averages.** A much-played one sets the rates, since they pool counts and not videos. Any one can set the average age, which is used for the videos that have none.
- **The whole catalog's averages count in full, however thin they are.** If the catalog has only one play, that one viewer sets them.

### Turns and pins
- **The turn must go up by one.** The offers of a skipped turn are never made. If turns go 0, 60, 120, as from a clock in seconds that's read each minute, one video can get every trial and the others none. Divide a clock by the time between readings, so that `seconds / 60` gives 0, 1, 2. If visits are irregular, count them instead, or divide by a period so long that each one has a visit.
- **Keep counting turns when you refresh the catalog.** If you start again from 0 each time, the creators with the lowest ids get all the trials.
- **The cycle only holds for one rotation,** with its catalog, rules, weights and trial slots. A refresh needs a new rotation, and can move every place in the order. So a video can go longer than a cycle without a trial, even if you keep counting.
- **One creator with many waiting videos makes the cycle long,** though that doesn't delay the other creators.
- **A pin doesn't always get a slot.** It gets none if the video is blocked or isn't in the catalog, or if `size` or `per_creator` is 0. It also gets none when other videos' trial picks crowd it out, which can happen at every turn, unless `trial_slots` is below `size` and `per_creator` is at least 2. No pick is then marked, and the shelf is as it would be with no pin.

### Sizes and panics
- Ages and counts are u32s, and a turn is a u64. A catalog can have up to 2^31 videos, so that no total overflows.
- It's a panic to pass more videos than that, or a position that `explain` doesn't have.
- It's also a panic to make a value that's out of range. That's a `prior_trials` or `half_fade_hours` of 0, a `size`, `per_creator`, `newcomer_slots` or `trial_slots` outside 0 to 2^56, or a part of a `Breakdown` outside 0 to 131,070.
- To prove that your own calls can't panic, put `claim never panics` on the function that makes them. Stet refuses the catalog's four calls in a file of yours that says `must not panic`, though it accepts them under `must only panic explicitly`.
- Your program's first `stet prove` or release proves some of this package again, which takes about a minute.

## The calls

| Call | What it does |
|-|-|
| `Catalog.new(videos)` | It takes the snapshot, or fails with `DuplicateId`. |
| `catalog.fill(rules, blocked, weights)` | It returns the shelf, best first. Each `Pick` has its `video`, its `score` as a breakdown, and the marks `is_newcomer`, `is_trial` and `is_pinned`. |
| `catalog.scores(weights)` | It returns every score, in the order of `catalog.videos`. |
| `catalog.explain(position, weights)` | It breaks down the score of any one video. |
| `Rotation.new(catalog, rules, trial_slots, weights)` | It prepares the turns for [trial slots](#trial-slots). |
| `rotation.fill(turn, blocked)` | It returns that turn's shelf, best first. It changes nothing, so visits can share a rotation. |

You can always leave out `weights`. To see whole breakdowns, run `stet build demo/main.stet -o tmp/demo && tmp/demo`.

## The score

    play_points + completion_points + uncertainty_bonus - age_penalty - dislike_penalty

| Part | What it is | Default in `Weights` |
|-|-|-|
| `play_points` | Points for plays per showing | `play: 10_000` |
| `completion_points` | Points for finishes per play | `completion: 20_000` |
| `dislike_penalty` | Points for dislikes per play | `dislike: 60_000` |
| `age_penalty` | `(play_points + completion_points) * age / (age + half_fade_hours)` | `half_fade_hours: 720` |
| `uncertainty_bonus` | `uncertainty * sqrt(prior_trials / (showings + prior_trials))` | `uncertainty: 1_000` |

Each part is rounded down, and a score can be negative. For the bonus and for being a newcomer, a video's showings are the largest of its known counts. It's proved that N dislikes leave it no more of the bonus than N showings would. [NOTES.md](NOTES.md) has the other rules for missing and odd numbers.

**Rates.** The first three parts come from rates. A rate is how many *times* something happened, out of its *chances* to happen: each showing is a chance of a play, and each play is a chance of a finish or a dislike. The code calls these `hits` and `trials`, which have nothing to do with trial slots. A rate's points are:

    (weight * times + average_points * prior_trials) / (chances + prior_trials)

Here `average_points` is the weight times the category's average rate, and `prior_trials` is 50 by default. So a rate with few chances stays near the average, and one with a missing count is the average.

**Dislikes without plays** are the exception. If the dislikes are known and the plays are missing or 0, the formula is used again, with the video's largest count as its chances. The video pays the larger of the two penalties, and no average changes. It's proved that every video pays at least `weight * dislikes / (its largest count + prior_trials)`, rounded down, where at most one dislike per play counts if it has a known play.

**A category's averages.** An average rate is the category's total times over its total chances, in 32,768ths, rounded down. If a rate has fewer than 1,000 chances, the missing ones are made up at the whole catalog's average:

    (times * 32_768 + catalog_average * (1_000 - chances)) / 1_000

The catalog's average includes that category, and is 0 if there are no chances anywhere. Each of the three rates is judged by its own chances, and no weight changes the 1,000. A category's average age isn't made up in this way.

It's proved that each chance moves a category's rate at most 0.1 percentage points from the catalog's, though rounding can take off less than one 32,768th more. Each chance also moves a score at most a thousandth of that rate's weight from what it would be at the catalog's rates, and rounding adds at most 9 points in all. With the default weights, one showing and one play come to under 100 points. These bounds leave out the category's average age.

## Reserved slots

A newcomer is at most 72 hours old and has had at most 1,000 showings, whoever made it. The rules' `newcomer_max_age_hours` and `newcomer_max_showings` change those limits.

The best newcomers that score at least `newcomer_min_score` take up to `newcomer_slots`. Then the best remaining videos, new or not, take the rest, including any reserved slots that went unused. Both rounds skip blocked videos, and creators who have reached `per_creator`. One video is *better* than another if it has a higher score, or the same score and a lower id.

`newcomer_min_score` is 0 if it's left out, may be negative, and changes no score. A newcomer below it competes for the other slots as any video does, and is still marked as a newcomer.

## Trial slots

The reserved slots go to the same few newcomers at every visit. Trial slots rotate among all of the *waiting* videos, which are the newcomers that reach `newcomer_min_score`, blocked or not. Prepare a `Rotation` once for a catalog, and give each visit a *turn*, such as a count of visits. It can start anywhere, but [must go up by one](#turns-and-pins).

```stet
import video/shelf { Catalog, Rotation, Rules, Video }

fn main() {
  // A rotation shares its catalog, so freeze that as you make it. You can still make its calls.
  catalog = Frozen.of(Catalog.new([
    Video { id: 1, creator: 7, category: 1, age_hours: 90, plays: 5000, finishes: 4000 },
    Video { id: 2, creator: 8, category: 1, age_hours: 1 },
    Video { id: 3, creator: 8, category: 1, age_hours: 2 },
    Video { id: 4, creator: 9, category: 1, age_hours: 3 },
  ]))

  rules = Rules { size: 2, per_creator: 1, newcomer_slots: 0 }
  rotation = Rotation.new(catalog, rules, trial_slots: 1)
  Console.print("{rotation.waiting_videos} videos by {rotation.waiting_creators} creators")
  for turn in 0..rotation.cycle {
    trials = rotation.fill(u64(turn), blocked: Set()).filter(pick => pick.is_trial)
    Console.print("turn {turn} tries {trials.map(pick => pick.video.id)}")
  }
}
```

It prints:

```
3 videos by 2 creators
turn 0 tries [2]
turn 1 tries [4]
turn 2 tries [3]
turn 3 tries [4]
```

**Whose turn it is.** Creators take turns, so more uploads win no more trial slots. A rotation's `waiting_videos` and `waiting_creators` count the videos and their creators. Say that there are C such creators, and that the most videos that one has is M. Each turn makes K *offers*, where K is the least of `trial_slots`, `size` and C, or 0 if `per_creator` is 0. Every creator gets an offer in any C ÷ K consecutive turns, rounded up. The rotation's `cycle` is how many it takes to try every video: C × M ÷ K, rounded up, or 0 if K is.

Turn T makes the offers numbered T × K to T × K + K - 1. With the creators and each one's waiting videos in order of id, offer S goes to the creator at place S mod C. If that creator has N waiting, it's for the video at place (S ÷ C) mod N. If that's blocked, the offer passes to the creator's next one that isn't, going round to the start. If they're all blocked, it lapses, and its slot is an ordinary one.

**The shelf.** The offered videos go on first, as *trial picks*. They count toward `size` and `per_creator`, but not `newcomer_slots`. Next come any pinned video and the reserved slots, as far as there's room, and then the rest. No score changes, and the shelf is still in order of score.

## A pin

To put one video on the shelf whatever its score or age, give its id as the rules' `pin`. That works for `catalog.fill`, and for a rotation that's prepared with those rules.

```stet
import video/shelf { Catalog, Rules, Video }

fn main() {
  catalog = Catalog.new([
    Video { id: 1, creator: 7, category: 1, age_hours: 90, plays: 5000, finishes: 4000 },
    Video { id: 2, creator: 8, category: 1, age_hours: 90, plays: 5000, finishes: 3900 },
    Video { id: 3, creator: 9, category: 1, age_hours: 90, plays: 9000, finishes: 900 },
  ])

  rules = Rules { size: 2, per_creator: 1, newcomer_slots: 0, pin: 3 }
  for pick in catalog.fill(rules, blocked: Set()) {
    Console.print("{pick.video.id}{if pick.is_pinned { " (pinned)" } else { "" }}")
  }
}
```

It prints:

```
1
3 (pinned)
```

The pinned video goes on after any trial picks, so that the cycle still tries every waiting video, and [they can crowd it out](#turns-and-pins). It counts toward `size` and `per_creator`, but not `newcomer_slots`, so a better video or a newcomer may give way to it. It keeps its place in the order, and is marked even if it would have got on anyway. If it's also a trial pick, it has both marks and takes one slot. A pin changes no score.

## Speed

These times are all from one machine, a four-core Xeon with AVX-512, and are for a million videos unless they say otherwise. To measure your own, run `stet build bench/refresh.stet -o tmp/refresh && tmp/refresh`, or the same with main.stet or turns.stet.

| Work | Time |
|-|-|
| `Catalog.new` | 5 ms, or 15 ms on one core |
| The same, when every video has its own category | 150 ms |
| `scores` | 2 ms, or 8 ms on one core |
| A shelf of 50 | Up to 0.1 ms |
| The same, when nearly all are blocked, all tie, or there are too few creators | 12 to 26 ms |
| A shelf of 100,000 | 100 ms |
| 40 shelves, of which two have 1,000 videos, with earlier picks blocked | 6 ms, or 13 ms on one core |
| `new`, `scores` and `fill` for ten videos | 7 µs |
| `Rotation.new`, with 22,000 or 85,000 videos waiting | 10 or 21 ms |
| A turn's shelf of 50, with 10 reserved slots and 5 trial slots | 0.03 ms |
| The same, when all 22,000 waiting videos are blocked | 0.3 ms |

A turn looks up each blocked video that an offer passes over. Finding a pinned video takes up to about 4 ms, in each `catalog.fill` or once in `Rotation.new`, and a turn then takes no longer. The catalog adds 9 MB to the videos' own 48 MB, and about as much again while it's being built.

## Working on the package

`fill` is fast because the catalog keeps a small sketch of each video, which puts a ceiling on its score. It only scores the videos whose ceilings could reach the shelf, or all of them if that rules out too few ([search.stet](search.stet)).

To check what's proved, read [promises.stet](promises.stet), the claims in [catalog.stet](catalog.stet) and [rotation.stet](rotation.stet), and the laws about [dislikes](dislike_laws.stet), [age](age_laws.stet) and [new categories](new_category_laws.stet). The longer arguments are in proofs/, and `stet doc FILE --code` prints a file without its proofs.

`stet test --scripts` runs the tests. Also run slow/importer.sh after changing a proof or an example above, since the gate doesn't try the package as an importer would.
