# Notes

## Open questions
None.

## Rules that must always hold
These hold for every shelf, with or without trial slots or a pin, and at every turn.
1. A blocked video never appears on the shelf, even if it's pinned.
2. No creator has more videos on the shelf than the limit, counting trial picks and the pinned video.
3. With everything else equal, an extra dislike never raises any video's score, in its own category or another, whichever other counts are missing.
4. Every score is a whole number, identical to the plain version's, and its breakdown adds up to it. Each pick is one of the catalog's videos, with its own score.
5. The shelf runs from the highest score down, with ties going to the lower identifier, and has no video twice.
6. No slot is left empty while some video is allowed to fill it.
7. A video only gives way to better ones, to trial picks, to the pinned video and to newcomers in reserved slots. So it never gives way to a worse newcomer that's below the minimum score, unless that one is pinned.
8. Newcomers that reach the minimum score get the reserved slots, unless too few of them are allowed on, or the trial picks and the pinned video leave too little room. Neither of those uses one up.
9. In any run of consecutive turns as long as the cycle, if that isn't 0, every waiting video that stays unblocked is a trial pick at least once, whatever else is blocked at each turn.
10. Creators take turns at the trial slots, so more uploads win no more of them, and blocking moves no other creator's turn.
11. The pinned video is on the shelf, and is the only pick that's marked as pinned, unless it's blocked or isn't in the catalog, or the limits and the trial picks leave it no room, which they may do at every turn. The shelf is then as it would be with no pin.
12. The same inputs give the same shelf, whatever the order of the videos or of the calls.
13. Under 1,000 chances (as README.md defines them), a category's average rate differs from the whole catalog's by at most 0.1 percentage points for each chance that it has, apart from rounding. From 1,000 on, it's the category's own rate alone.

## Other rules
- A rate needs both of its counts. So if the plays are missing or 0, the finishes don't change the video's completion rate, and neither they nor the dislikes count toward an average.
- A count above its chances, such as more plays than showings, is accepted as a rate of 100%. But 0 chances are no evidence, so a video with 0 showings gets the average play rate, whatever its plays.
- An average rate's points are rounded down before they're pooled with a video's own counts.
- Blocked videos still count toward the averages, so blocking one changes no score. To keep a video's fake plays out of them, leave it out of the catalog.
- A video with no age is never a newcomer, and fades as one of its category's average age does. A category with no known age takes the whole catalog's average, or 0 if there's none there either.
- A newcomer in a reserved slot can keep its creator's own better video off the shelf.
- A newcomer that reaches the minimum and would have made the shelf anyway still uses a reserved slot, unless it's a trial pick or pinned.
- Reserving more slots than the shelf has reserves them all.
- Turn 0 doesn't follow turn 2^64 - 1, so a count that wraps around starts a new run of turns.
