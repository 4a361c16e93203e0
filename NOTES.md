# Notes

## Open questions
- **Should the second dislike penalty also apply when there are fewer plays than dislikes?** It's only for plays that are missing or 0, so a video with a known play pays for at most one dislike per play. In a category where 1% of plays are disliked, 50,000 dislikes cost 59,940 with 0 plays, and about 1,800 with 1. They still take away the bonus, and the video isn't a newcomer.

## Rules that must always hold
1. A blocked video never appears on the shelf.
2. No creator has more videos on the shelf than the limit.
3. With everything else equal, an extra dislike never raises a score, whichever other counts are missing.
4. Every score is a whole number, identical to the plain version's, and its breakdown adds up to it.
5. The shelf runs from the highest score down, with ties going to the lower identifier, and has no video twice.
6. Newcomers that reach the minimum score get the reserved slots, unless too few of them are allowed on.
7. No slot is left empty while some video is allowed to fill it.
8. A video only gives way to better ones and to newcomers in reserved slots, and each pick is one of the catalog's videos, with its own score.
9. A newcomer below the minimum score never keeps a better video off the shelf.

## Other rules
- A rate needs both of its counts. So if the plays are missing or 0, the finishes don't change the video's completion rate, and neither they nor the dislikes count toward an average.
- More hits than trials, such as more plays than showings, is accepted as a rate of 100%. But 0 trials are no evidence, so a video with 0 showings gets the average play rate, whatever its plays.
- A category's average rate is its total hits over its total trials, rounded down to a multiple of 1/32,768. Its points are rounded down too.
- Blocked videos still count toward the averages, so blocking one changes no score. To keep a video's fake plays out of them, leave it out of the catalog.
- A missing count of dislikes is unknown, so filling it in isn't an extra dislike, and can raise the score.
- A dislike also raises its category's average, which is rounded, so it can decide a near tie in the disliked video's favor. No score rises.
- A category with no evidence for an average takes the whole catalog's, or 0 if there's none there either.
- A video with no age fades as one of its category's average age does, and is never a newcomer.
- The dislike penalty and the bonus don't fade, and a score can be negative.
- A newcomer is a young, little-shown video, whoever made it.
- The caller reserves the slots. They're filled first, even if a creator's newcomer then keeps that creator's own hit off the shelf.
- A newcomer that reaches the minimum and would have made the shelf anyway still uses a reserved slot, and a reserved slot doesn't move a video up the list.
- Reserving more slots than the shelf has reserves them all. A size or a creator limit of 0 gives an empty shelf.
