# Notes

## Open questions
SPEC.md is a brief, so these were decided here.
- **How is a round won?** The seeker wins by getting the child in plain sight. Feet aren't enough. The hider wins by lasting through the seeker's 20th move.
- **Must the hider move?** Keeping still counts as the secret step, for the dog too.
- **Does "everything seen so far" include the dog?** Yes. The seeker doesn't know where the dog is unless it's seen, and feet that the dog couldn't have reached must be the child's.

## What must always hold
1. The child is always on one real square, and gets there by legal steps. The replay shows that very route.
2. A square is shaded exactly when the child could be there, given everything seen so far.
3. Sheets hide everything, and towels show feet without saying whose.
4. Nobody peeks. The computer seeker knows only what was seen, and so does a player who seeks.
5. A turn moves one searcher one square, or one piece of washing one peg. Washing never overlaps or leaves its line.
6. I'm found exactly when I'm in plain sight, and the round ends then or after 20 turns.
