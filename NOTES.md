# Notes

## Open questions
- **Who is a newcomer?** The spec doesn't say. Here it's a video that is both young and little shown, whoever made it. If it means a new creator, a video needs a field that says so.
- **How much room is fair?** Here the caller reserves a number of slots. They're filled first, so a creator's newcomer can use up that creator's limit and keep their own hit off the shelf.
- **Is filling in a missing count of dislikes "an extra dislike"?** Not here. A missing count is unknown, not zero, so it costs the category's average, and a real count below that average raises the score. In a category where 5% of plays are disliked, going from missing to 1 dislike in 2,000 plays took a video from 7,607 to 10,540. A caller for whom missing means none must pass 0. The alternative is to count missing as 0, which favors every video whose dislikes were lost.
- **Should blocked videos count toward the averages?** Here they do, and a video counts by its trials. So a blocked video with millions of fake plays can set its category's averages, and sink the thinly supported videos there. A caller can avoid that by leaving it out of the catalog.
- **May an extra dislike win a video a slot?** Here it can, in a near tie. The dislike also raises the category's average, which is rounded, so a rival with no counts can lose a point or two more than the disliked video does. No score rises. A finer average would make that rarer, and would change the scores.

## Rules that must always hold
1. A blocked video never appears on the shelf.
2. No creator has more videos on the shelf than the limit.
3. With everything else equal, an extra dislike never raises a score, whichever other counts are missing.
4. Every score is a whole number, identical to the plain version's, and its breakdown adds up to it.
5. The shelf runs from the highest score down, with ties going to the lower identifier, and has no video twice.
6. Newcomers that reach the minimum score get the reserved slots, unless too few of them are allowed on.
7. No slot is left empty while some video is allowed to fill it.
8. A video only gives way to better ones and to newcomers in reserved slots, and each pick is one of the catalog's videos, with its own score.
9. A newcomer below the minimum score never keeps a better video off the shelf.

## Other rules
- A rate needs both of its counts. So if the plays are missing or 0, the finishes don't change the video's completion rate, and neither they nor the dislikes count toward an average.
- More hits than trials, such as more plays than showings, is accepted as a rate of 100%. But 0 trials are no evidence, so a video with 0 showings gets the average play rate, whatever its plays.
- A category's average rate is its total hits over its total trials, rounded down to a multiple of 1/32,768. Its points are rounded down too.
- Blocked videos still count toward the averages, so blocking one changes no score.
- A category with no evidence for an average takes the whole catalog's, or 0 if there's none there either.
- A video with no age fades as one of its category's average age does, and is never a newcomer.
- The dislike penalty and the bonus don't fade, and a score can be negative.
- A newcomer that reaches the minimum and would have made the shelf anyway still uses a reserved slot, and a reserved slot doesn't move a video up the list.
- Reserving more slots than the shelf has reserves them all. A size or a creator limit of 0 gives an empty shelf.
