# Notes

## What must always hold
1. The child is always on one real square, and gets there by legal steps, each confirmed on its own turn and never into plain sight. An aim isn't a step. The replay shows that very route.
2. A square is shaded exactly when the child could be there, given everything seen so far. A bark counts as seen, here and below.
3. Nobody peeks, on any level. The computer seeker and a seeker's tip go only by what's been seen, and a player who seeks is shown all of that and no more.
4. Sheets hide everything, towels show feet without saying whose, and a bark comes from the dog's real square.
5. A turn moves one searcher one square, or one piece of washing one peg. Washing never overlaps or leaves its line.
6. The child is found exactly when it's in plain sight, and the round ends then or after 20 turns. Unless the player leaves it, that end leads into the replay.
7. No legal move would put more shaded squares in plain sight than the computer's 20th does, on any level. On Easy and Medium, it never passes up a move that would put all of them there.
8. A tip is always a legal move, step or spot.
9. Tips, whistles and a hider's aim never change the luck. On one seed and level, the same moves and steps get the same play from the computer and the dog.
10. The prompt says that a move is being held exactly when a legal one is.

## Other rules

### The yard and the round
- The yard is 10 squares by 6, with a washing line between each two rows. Each line has a sheet, a towel and one more of either. A sheet is three pegs wide, and a towel two.
- A sightline runs between the middles of two squares. Where it passes exactly between two pegs it takes the clearer one, so an edge alone doesn't block it. People and the dog block nothing.
- The searchers start in the bottom row, and can't share a square. The seeker can't pass, and a blocked move costs no turn.
- The child starts anywhere out of plain sight. The hider, player or computer, sees the whole yard, including the dog.
- The dog starts anywhere, may keep still, and may share a square with anyone. Two lots of feet on one square look like one.
- The searchers look after the seeker's move, and again after the child's step. The last turn has no step.
- The shading starts on, and assumes nothing about how the child or the dog likes to move. It goes by what's seen and heard of the dog too: feet that the dog couldn't have reached, then or on a later turn, must be the child's.
- A seed fixes each round's yard, whichever side is played, however the earlier rounds went and however often the title is visited. The deal is the same on every level, including where the dog and the computer's child start.
- The tally counts a round once, when it ends, with or without tips.

### Previews and hurrying
- A preview shows the new sightlines, but not who is in them.
- A move stays held until it's made, or the player picks, aims (even the same way), presses Esc or is given a tip. A tip that's refused leaves it held. A blocked move's prompt only says what's in the way.
- An aim that's set while Mum and Dad are thinking is drawn at once, and the prompt judges it after their move.

### The computer
- On Easy and Medium, any sure find will do, and looking for one spends no luck. Hard and the tips don't look for one.
- On Hard, a child who never moves is found in at least three rounds out of four, on any square. Hard's own hider lasts against it in at least one round out of four.
- On the first rounds of seeds 1 to 200, README.md's plain players each win at least 130 on Easy, where a seeker who follows every tip wins more than the plain seeker. On every level, keeping still in either top corner wins fewer than the plain hider does.

### Tips and the whistle
- A tip is paid for when it's given, and with none left, `t` says so at once, even while the computer is about to play. The screen calls it a tip until the player picks, aims, moves or takes the aim back. It stays aimed through a whistle, after which asking again may give another move. A replay doesn't show how many were left.
- A request that's waiting for the computer to play lapses, at no cost, if the round ends first, or if the player picks, aims, moves or presses Esc. A seeker's Enter on an aimed move counts as moving, even if the move is then held or blocked. An Enter that does nothing leaves the request standing, and so does a whistle. If the whistle brings on the child's step, the tip comes after the dog's answer.
- A whistle that's used up says so, even if the dog is in plain sight, and doesn't bring on the child's step. Otherwise the dog is "right there" if it's in plain sight by the real sightlines, and not by a preview's. The latest answer to `w` stays on the screen until the player's next move is made.
- "woof" is in the upper half of its square, in front of the hem of any washing, and some of that hem still shows. The replay tells only of a whistle that the dog barked at. It has the shading from after the bark, and draws the dog itself in place of "woof".

### The screen
- "The round is over" shows for two and a half seconds, or until Space. Meanwhile ← and → do nothing, and aren't offered. Opening the rules starts that wait afresh.
- A `!` or a route's arrow moves to an upper corner of its square when the middle is taken.
- The title's banner and the legend are drawn on black, whatever the terminal's own colors.
- In 256 colors, the shading is the legend's purple, darker in plain sight and lighter where only feet show.
- With 16 colors, the ground is green in plain sight, blue where only feet show and black out of sight. The shading is cyan, or blue in plain sight.
- In a window under 80 by 24, the game waits and only quitting works.
