# Notes

## Open questions
- **Who is a newcomer?** The spec doesn't say. Here it's a video that is both young and little shown, whoever made it. If it means a new creator, a video needs a field that says so.
- **How much room is fair?** Here the caller reserves a number of slots. They're filled first, so a creator's newcomer can use up that creator's limit and keep their own hit off the shelf.
- **Is filling in a missing count of dislikes "an extra dislike"?** Not here. A missing count is unknown, not zero, so it costs the category's average, and a real count below that average raises the score. A caller for whom missing means none should pass 0.

## Rules that must always hold
1. A blocked video never appears on the shelf.
2. No creator has more videos on the shelf than the limit.
3. With everything else equal, an extra dislike never raises a score.
4. Every score is a whole number, identical to the plain version's, and its breakdown adds up to it.
5. The shelf runs from the highest score down, with ties going to the lower identifier, and has no video twice.
6. Newcomers get the slots that are reserved for them, unless too few of them are allowed on.
7. No slot is left empty while some video is allowed to fill it.
8. A video only gives way to better ones and to newcomers in reserved slots, and each pick is one of the catalog's videos, with its own score.

## Other rules
- A rate needs both of its counts. So if the plays are missing or 0, the finishes and dislikes don't change the video's rates.
- More hits than trials, such as more plays than showings, is accepted as a rate of 100%.
- A category's average rate is its total hits over its total trials, rounded down to a multiple of 1/32,768. Its points are rounded down too.
- Blocked videos still count toward the averages, so blocking one changes no score.
- A category with no evidence for an average takes the whole catalog's, or 0 if there's none there either.
- A video with no age fades as one of its category's average age does, and is never a newcomer.
- For the bonus and for being a newcomer, "showings" is the largest of the known showings, plays and finishes.
- The dislike penalty and the bonus don't fade, and a score can be negative.
- A newcomer that would have made the shelf anyway still uses a reserved slot, and a reserved slot doesn't move a video up the list.
- Reserving more slots than the shelf has reserves them all. A size or a creator limit of 0 gives an empty shelf.
