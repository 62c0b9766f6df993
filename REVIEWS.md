# Reviews

## 2027-01-07, at 0377487
No bug found.

### What was tried
All of it was on the built program. Screens were read as text and color codes, not as pictures.
- Seeds 0 to 59, a round on each side, spread over the three levels, with tips and 45 barks. A separate model of the rules read about 3,400 screens, and agreed on the sightlines, the shading and `!`. It also checked the warnings, a seeker's tip count, who won, the tally and every moment of each replay.
- 18 rounds on Easy with the same moves three ways: waiting for each step, hurrying, and mixing in `w`, `t` and `?`. The routes and the next round's yard were the same.
- 108,000 random keys in bursts, with pastes, non-ASCII letters and the largest seeds. Nothing panicked.
- Shrinking the window while a step and a tip were due, Ctrl-Z and `fg`, bad seeds, no terminal, 16 colors and NO_COLOR.
- README.md's figures all came out the same again. On the seeds 5001 to 5200, Hard finds a child who keeps still in at least 84% of the rounds, on any square.

### For the owner to decide
These aren't counted as bugs. NOTES.md allows the first three. Each is on Medium, seeking.
1. **A bark can leave a stale tip.** Seed 17: `t` aims Towel M left. After `w` that's still aimed, under "This is a tip.", but `t` again gives Sheet J right. Nothing tells the player that asking again, which is free, would give other advice.
2. **"woof" covers most of a hem.** Seed 7: `w` covers four of the five cells of Sheet I's hem on that square. The ticket says that the mark "hides nothing else on that square". The sheet can still be read from its line.
3. **A held move doesn't say that it was held.** Seed 156: press `←`, Enter, `→`, Enter, quickly. The step brings out feet, so the second move waits, under the usual prompt. A quick player may think that it was made, and pick something else.
4. **The news asks what the bark has just answered.** Seed 17: after `w`, "woof" is on the feet's own square, and the news still says "Feet! But whose?". The shading is right.

## 2027-01-07, at 35d1a61
No bug found. This looked where the review above didn't.

### What was tried
On the built program:
- Pictures of both sides' boards and a round's last moment, in 256 colors, 16 and none, on white or black. They were drawn from the program's output, with xterm's palette. The contrast inside the yard, which the tests leave out, was worked out too.
- Other terminals' codes for the arrows and Enter, function keys, focus and mouse reports, bytes that aren't UTF-8, and an arrow that arrives in two parts. If its parts are over 50 ms apart, the library reads them as separate keys, so `←` picks washing D. No move is made.
- SIGTERM, SIGHUP, SIGINT, SIGQUIT and Ctrl-C in a round, which each put the terminal back. A closed terminal, pipes in and out, and windows from 0 by 0 to 1000 by 1000.
- Holding a key while Mum and Dad think, which doesn't delay them, and pressing one just as a round ends.
- 300 seeking rounds in one sitting, with changes of level. The tally was right, no yard came twice, and memory stayed under 7 MB.

Through a script that isn't committed, on the same code:
- Whether a sure find is ever passed up, where one move would put every shaded square in plain sight. On the seeds 1 to 20,000, tips took all 6,815 such chances, and Hard took all 7,456.
- Whether a mindless routine beats the computer, as keeping still once did. 24 were tried, such as one step into a corner, or going to and fro. The best won 136 of the seeds 1 to 200 on Easy, 46 on Medium and 22 on Hard, which is below the plain hider on each.

### For the owner to decide
These aren't counted as bugs, since the game can still be read and played.
1. **With 16 colors, "in plain sight" and "only feet show" are the same green.** Run `TERM=xterm tmp/main 7` and press `1`. On the board and in the legend, only `•` and `_` tell them apart. In xterm's palette, the names of the keys also have a contrast of 2.0 to 1 on white, and "dog" and "woof" have 1.7 on their own patch. The tests ask for 3 outside the yard, but only in 256 colors. Should "readable on a white background" cover 16?
2. **Shading is faint on the squares that a preview would uncover,** which are the ones that a seeker is counting. Seed 7, seeking: pick Sheet M and aim it left. The shading on the fifth row's fourth square has a contrast of 1.4 to 1, against 4.8 on hidden ground.
3. **A late arrow stops the replay from starting.** Seed 7, Hard: hide on the spot that's offered and keep still. Press `→` just after the 13th move, as a hider who's aiming early might. The replay stays paused on its last moment until Space, where it would have played by itself.
4. **Easy and Medium sometimes pass up a sure find.** Against the plain hider on the seeds 1 to 1,000, Medium did so in 106 rounds, and went on to lose 31 of them. Easy did so in 57, once for ten moves in a row. Their lapses are deliberate, but a hider with the shading on can see these.
