# Notes

## Open questions
- **What does the file hold?** The spec gives no format. It's JSON Lines, as README.md describes.
- **What is a branch?** Here it's a direct reply to the opening post, with everything below it. So a thousand direct replies are a thousand branches, and each gets a turn.
- **Is a quote enough for a skipped parent?** A reply to a skipped post appears under a quote of it, and that post still counts as skipped. Showing it and all its ancestors in full would undo the skip.

## Rules that must always hold
1. I never see a reply before its parent, or a clear notice that the parent is missing.
2. An edit or a deletion never moves my reading position.
3. Every post that was received is counted once: as shown, waiting, skipped or deleted.
4. No branch crowds out the others, not even the one that I favor.
5. I get time to read each post, by its length, and nothing moves while I've paused.
6. When I come back another day, I carry on where I stopped.
