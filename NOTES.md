# Notes

## Open questions
- **Who is a newcomer?** The spec doesn't say. Here it's a video that is both young and little shown, whoever made it. If it means a new creator, a video needs a field that says so.
- **How much room is fair?** Here the caller reserves a number of slots. They're filled first, so a creator's newcomer can use up that creator's limit and keep their own hit off the shelf.
- **Is filling in a missing count of dislikes "an extra dislike"?** Not here. A missing count is unknown, not zero, so it costs the category's average, and a real count below that average raises the score. A caller for whom missing means none should pass 0.

## Rules that must always hold
1. A blocked video never appears on the shelf.
2. No creator has more videos on the shelf than the limit.
3. With everything else equal, an extra dislike never raises a score.
4. Every score is a whole number, identical to the plain version's, and its breakdown adds up to it.
5. The shelf runs from the highest score down, with ties going to the lower identifier, and has no video twice.
6. Newcomers get the slots that are reserved for them, unless too few of them are allowed on.
7. No slot is left empty while some video is allowed to fill it.
