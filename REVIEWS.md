# Reviews

The owner has answered the ten questions below. For 8, a category's missing trials are now made up at the catalog's average, and for 10, README.md says that a turn must go up by one. The others keep their rules.

## 2027-01-08, after the pin (46a4504)
**No bug found.**

### What was tried
All of it went through a separate program that imports the package.
- About 2.9 million shelves from 73,000 catalogs of 0 to 300,000 videos, against a model written from README.md, NOTES.md and the ticket. Every score, breakdown, mark, planning number and duplicate id agreed, with and without AVX-512, on four cores and on one. The inputs had ties, missing and extreme numbers, limits of 0 and 2^56, turns up to 2^64 - 1, and pins that were blocked, absent, waiting or offered.
- The ticket's cases 1 to 6 on its ten videos, and slow/importer.sh, which passes.
- A million videos that all tie, have one creator, have no numbers, rise in score, or have ids chosen to collide. A shelf of 50 took at most 70 ms, a turn 0.1 s, `Rotation.new` 0.5 s, and ranking them all 1 s.

### For the owner to decide
README.md or NOTES.md allows each of these, but each could hurt a user. Unless it says otherwise, a case uses the ten videos of the pin's ticket, with the default weights. Video 9 is an extra one, in their category, 100 hours old and with a creator of its own.

1. **Should one play wipe out nearly all of a video's dislikes?** Video 9 has 100,000 showings, 50,000 dislikes and no count of finishes. With 0 plays it scores -19,083. With 1 play it scores 8,996, and outranks video 4, which nobody disliked (3,100). Missing plays can hide dislikes too: with 900 dislikes it scores 11,049 if its plays are missing, and -46,461 if they're 900.
2. **Should a blocked video be able to shut out its category's newcomers?** Block video 9, with a million showings and plays, 0 finishes and 500,000 dislikes. Video 71 falls from 13,386 to -19,381, and every newcomer falls below the minimum. So none gets a reserved or trial slot: the waiting videos go from 5 to 0, and the cycle from 9 to 0. Blocking an abusive video doesn't undo its harm, though leaving it out of the catalog does.
3. **Should a pin be able to miss every turn?** Pin video 1, with size 10, a creator limit of 1 and 3 trial slots. It's off at all three turns of the cycle, though the shelf has only 7 picks, since its creator's video 11 is always a trial pick. With size 3 and 3 trial slots, the trial picks leave no room for a pin on video 4. The only sign is that no pick is marked, so an editor's correction could go unseen. A pinned video that's blocked stays off too, which seems right.
4. **Should the cycle survive refreshes?** Take 1,000 creators with one waiting video each, and a shelf of 5 that's all trial slots. Count turns from 1,000,000 without a break, and refresh every 21 turns with one more creator. The cycle is always 200 to 202, but after 210 turns 211 of the first 1,000 videos have had no trial. So a team that refreshes more often than once a cycle has no promise that a video is tried before it ages out.
5. **Should a creator's newcomer keep that creator's hit off?** With only videos 1, 4 and 11, size 2 and a creator limit of 1, reserving a slot changes `[1, 4]` to `[11, 4]`. The upload, which scores 11,560, costs its creator the slot of a video that scores 16,418.
6. **May a first dislike raise a score, if the count was missing?** Video 9 has 10,000 showings, 1,000 plays and 800 finishes. It scores 14,144 with no count of dislikes, and 14,789 with 1. That matters if the feed leaves the count out until there's a dislike.
7. **May a dislike win a near tie?** Take three videos of one category, 100 hours old. The first has no counts. The others have a million showings and 100,000 plays each, with 61,328 finishes and 101 dislikes, and with 50,000 and 100. The first two tie at 11,594, and the first gets a shelf of 1. One more dislike on the second gives it the slot, by 11,593 to 11,592.

## 2027-01-08, a second look (541fbb0)
**No bug found.**

### What was tried
This review looked where the one above didn't. It used a new importer, with its own model of the scores and shelves.
- **Other builds.** Plain, `--dev`, `--min`, released, JavaScript and Wasm builds all agreed with the model and with each other, on 840 shelves from catalogs of 0 to 32,769 videos. The plain, released, JavaScript and Wasm builds also agreed on a million videos. An importer's own `stet test` and `stet release` pass. ARM, Mac and Windows weren't tried, since their runtimes aren't installed.
- **Larger catalogs.** The model agreed on 20 million videos, and on sizes just past the end of a shard or a search, with `STET_CORES` at 2, 3, 7 and 64.
- **Visits at the same time.** 4,000 turns of one rotation of a million videos gave the same shelves in parallel loops, in tasks and on eight threads, two of which also prepared new rotations.
- **A long run.** After 1,500 refreshes of about a million videos, of which a fifth were refused for a repeated id, memory had peaked at about 200 MB. Between refreshes it stayed near 135 MB from the 600th on.
- **The same videos twice.** A million given twice, or all with one id, are refused in about 0.1 s or less, with the lowest repeated id.
- **Changing the weights or rules,** on a million videos by 3 to 630,000 creators. With weights of 0, extreme priors and fades, or every video a newcomer, a shelf of 50 took under 20 ms. With limits of 2^56, a shelf or a turn took up to about 1 s.

### For the owner to decide
These add to the seven above, and the documented rules allow them too. They use the same ten videos and the default weights, with size 3, a creator limit of 1 and no reserved slot.

8. **Should one viewer be able to set a new category's averages?** An average counts in full however little supports it, so a thin rate in a thin category isn't pulled toward anything. Add videos 9, 91 and 92 in category 2, each with a creator of its own. Video 9 has 1 showing and 1 play, and the other counts are 0.
   - If that play is finished, and the three are 100 hours old, they score 27,332 to 27,342 and take the whole shelf from `[1, 53, 2]`, whose best is 16,483. Two of them have never been shown. In category 1 they'd score about 12,000.
   - If it's disliked instead, and they're 10 hours old, they score about -49,140, and none waits for a trial. So the shelf won't give them the showings that could correct it. In category 1 all three would wait.
9. **Should a video that nobody plays keep the average's completion points?** Add video 9 in category 1, 100 hours old, with a million showings and 0 plays, finishes and dislikes. It scores 10,157, and far outranks video 4 (3,100), which is played at one showing in ten and has 100 finishes. More showings never take those points away.
10. **May a turn really be any u64?** README.md says so, but the cycle needs consecutive turns, and nothing warns a caller whose turns go up in steps. With 1 trial slot, turns 0, 60, 120 and so on, as from a clock in seconds that's read each minute, offered video 11 all 1,000 times. The other four waiting videos had no trial. Steps of 3 and 3,600 did the same.
