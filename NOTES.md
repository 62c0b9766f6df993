# Notes

## What must always hold
1. The child is always on one real square, and gets there by legal steps, each confirmed on its own turn and never into plain sight. An aim isn't a step. The replay shows that very route.
2. A square is shaded exactly when the child could be there, given everything seen so far. A bark counts as seen, here and below.
3. Sheets hide everything, and towels show feet without saying whose.
4. Nobody peeks, on any level. The computer seeker knows only what was seen, and a player who seeks is shown all of that and no more. Where the hider is aiming never changes the computer's move, or the luck of a seed.
5. A turn moves one searcher one square, or one piece of washing one peg. Washing never overlaps or leaves its line.
6. The child is found exactly when it's in plain sight, and the round ends then or after 20 turns.
7. No legal move would put more shaded squares in plain sight than the computer's 20th does, on any level.
8. A tip is always a legal move, step or spot. A seeker's tip depends only on what's been seen, never on where the child really is.
9. Asking for a tip never changes the luck. The same moves give the same round, with tips or without.
10. A bark comes from the dog's real square.
11. A whistle never changes the luck. With the same moves, the kid and the dog take the same steps.
12. On Easy and Medium, the computer never passes up a move that would put every shaded square in plain sight.
13. The prompt says that a move is being held exactly when a legal one is, and gives away nothing unseen.
14. Unless the player leaves it, a round's end leads into its replay.

## Other rules
- A find takes plain sight, so feet aren't enough. The hider wins by lasting through the seeker's 20th move.
- Keeping still counts as the secret step, for the dog too.
- What's seen of the dog counts as knowledge. The seeker doesn't know where the dog is unless it's seen or it barks, and feet that the dog couldn't have reached must be the child's. So a bark can narrow the shading, at once and on later turns, and tips go by it too.
- A hurried move waits for a second Enter when the child's step changes what's seen, since the shading counts every look. The prompt says so until the move is made, or the player picks, aims, presses Esc or is given a tip. Aiming the same way again ends it too, and a tip that's refused doesn't. A blocked move's prompt only says what's in the way.
- The yard is 10 squares by 6, with a washing line between each two rows. Each line has a sheet, a towel and one more of either. A sheet is three pegs wide, and a towel two.
- A sightline runs between the middles of two squares. Where it passes exactly between two pegs it takes the clearer one, so an edge alone doesn't block it. People and the dog block nothing.
- The searchers look after the seeker's move, and again after the child's step. The last turn has no step.
- The searchers start in the bottom row, and can't share a square. The seeker can't pass, and a blocked move costs no turn.
- The child starts anywhere out of plain sight, and can never step into it.
- The dog starts anywhere, and may share a square with anyone. Two lots of feet on one square look like one.
- The hider, player or computer, sees the whole yard, including the dog.
- The deal is the same on every level, including where the dog and the computer's child start.
- On Hard, a seed and the same moves give the round that they gave before there were levels.
- On Easy and Medium, any sure find will do, and looking for one spends no luck. Until there is one, the level's lapses apply as usual. Hard and the tips don't look for one.
- On Hard, a child who never moves is found in at least three rounds out of four, on any square. Hard's own hider lasts against it in at least one round out of four.
- On the first rounds of seeds 1 to 200, README.md's plain seeker and plain hider each win at least 130 on Easy. On Medium, each one's mean over 20 tries is 80 to 110 wins, and so is each of its first two tries.
- On those rounds, keeping still in either top corner wins fewer than the plain hider does, on every level. On Easy, a seeker who follows every tip wins more than the plain seeker.
- A tip is paid for when it's given. The screen calls it a tip until the player picks, aims, moves or takes the aim back. A replay doesn't show how many were left.
- A request for a tip that's waiting for the computer to play lapses, at no cost, if the round ends first, or if the player picks, aims, moves or presses Esc. A seeker's Enter on an aimed move counts as moving, even if the move is then held or blocked. An Enter that does nothing leaves the request standing.
- With no tips left, `t` says so at once, even while the computer is about to play.
- A whistle doesn't end a request for a tip. If it brings on the child's step, the tip that was waiting is given after the dog's answer, and takes it into account. It's that request which is paid for, and which changes the pick and the aim.
- A tip that was given before a whistle stays aimed, and is still called a tip. Asking again is free, and may give another move.
- A whistle that's used up doesn't bring on the child's step, and says that it's used up even if the dog is in plain sight.
- Whether the dog is "right there" goes by the real sightlines, and not by a preview's. Feet aren't enough.
- The latest answer to `w` stays on the screen until the player's next move is made.
- "woof" is in the upper half of its square, in front of the hem of any washing, and some of that hem still shows.
- The replay tells only of a whistle that the dog barked at. It has the shading as it was after the bark, and draws the dog itself in place of "woof".
- "The round is over" shows for two and a half seconds, or until Space. Meanwhile ← and → do nothing, and aren't offered. Opening the rules starts that wait afresh.
- The tally counts a round once, when it ends, with or without tips.
- An aim that's set while Mum and Dad are thinking is drawn at once, and the prompt judges it after their move. Until it's confirmed, the child is found or missed on its old square.
- The shading starts on. It assumes nothing about how the child or the dog likes to move.
- A `!` or a route's arrow moves to an upper corner of its square when the middle is taken.
- A preview shows the new sightlines, but not who is in them.
- A seed fixes each round's yard, whichever side and level is played, however the earlier rounds went and however often the title is visited. On one level, the same moves then meet the same luck.
- Every screen is readable on a white background and on a black one. The title's banner and the legend are drawn on black, whatever the terminal's own colors.
- In 256 colors, the shading has a contrast of at least 3 to 1 on each ground. It's the legend's purple, darker in plain sight and lighter where only feet show.
- With 16 colors, the ground is green in plain sight, blue where only feet show and black out of sight, on the board and in the legend alike. The shading is cyan, or blue in plain sight. It and every word have at least 3 to 1, on white and on black.
- In a window under 80 by 24, the game waits and only quitting works.
