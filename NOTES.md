# Notes

## Open questions
None.

## Rules that must always hold
These hold for every shelf, with or without trial slots or a pin, and at every turn.
1. A blocked video never appears on the shelf.
2. No creator has more videos on the shelf than the limit.
3. With everything else equal, an extra dislike never raises any video's score, in its own category or another, whichever other counts are missing.
4. Every score is a whole number, identical to the plain version's, and its breakdown adds up to it.
5. The shelf runs from the highest score down, with ties going to the lower identifier, and has no video twice.
6. Newcomers that reach the minimum score get the reserved slots, unless too few of them are allowed on, or the trial picks and the pinned video leave too little room. Neither of those uses one up.
7. No slot is left empty while some video is allowed to fill it.
8. A video only gives way to better ones, to trial picks, to the pinned video and to newcomers in reserved slots, and each pick is one of the catalog's videos, with its own score.
9. A newcomer below the minimum score never keeps a better video off the shelf, unless it's pinned.
10. In any run of consecutive turns as long as the cycle, if that isn't 0, every waiting video that stays unblocked is a trial pick at least once, whatever else is blocked at each turn.
11. Creators take turns at the trial slots, so more uploads win no more of them, and blocking moves no other creator's turn.
12. The same inputs give the same shelf, whatever the order of the videos or of the calls. A turn that makes no offers gives the shelf that `fill` does.
13. The pinned video is on the shelf, and is the only pick that's marked as pinned, unless it's blocked or isn't in the catalog, or the limits and the trial picks leave it no room.
14. A pin changes no score, no trial pick and none of a rotation's three planning numbers.
15. Under 1,000 trials, a category's average rate differs from the whole catalog's by at most 0.1 percentage points for each trial that it has, apart from rounding.
16. A category with at least 1,000 trials for each rate is scored by its own rates alone.
17. A pin gives way to trial picks that take the whole shelf, or all the slots that its creator may have, even if they do so at every turn. The shelf is then as it would be with no pin.
18. A blocked video stays off when it's pinned, as does any pin if the creator limit is 0.

## Other rules
- A rate needs both of its counts. So if the plays are missing or 0, the finishes don't change the video's completion rate, and neither they nor the dislikes count toward an average.
- More hits than trials, such as more plays than showings, is accepted as a rate of 100%. But 0 trials are no evidence, so a video with 0 showings gets the average play rate, whatever its plays.
- An average rate's points are rounded down before they're pooled with a video's own hits.
- Blocked videos still count toward the averages, so blocking one changes no score. To keep a video's fake plays out of them, leave it out of the catalog.
- A missing count of dislikes is unknown, so filling it in isn't an extra dislike, and can raise the score.
- A video with a known play pays for at most one dislike per play, however many more it has. They still take away its bonus, and count against its being a newcomer.
- A dislike also raises its category's average, and that of any category with under 1,000 trials. Those are rounded, so it can decide a near tie in the disliked video's favor. No score rises.
- A category's average age counts in full, however few videos it has. With no known age it takes the whole catalog's, or 0 if there's none there either.
- A video with no age fades as one of its category's average age does, and is never a newcomer.
- The dislike penalty and the bonus don't fade, and a score can be negative.
- A newcomer is a young, little-shown video, whoever made it.
- The caller reserves the slots. They're filled before all but the trial slots and the pin's, even if a creator's newcomer then keeps that creator's own hit off the shelf.
- A newcomer that reaches the minimum and would have made the shelf anyway still uses a reserved slot, unless it's a trial pick or pinned. Neither kind of slot moves a video up the list.
- Reserving more slots than the shelf has reserves them all. A size or a creator limit of 0 gives an empty shelf.
- The slot of an offer that lapses is an ordinary one, and not an extra reserved slot.
- The pinned video counts toward its creator's limit, so it can keep that creator's better videos off, and its newcomers out of the reserved slots.
- Turn 0 doesn't follow turn 2^64 - 1, so a count that wraps around starts a new run of turns.
