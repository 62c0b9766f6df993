# Reviews

## 2027-01-07, at 0377487
No bug found.

### What was tried
All of it was on the built program. Screens were read as text and color codes, not as pictures.
- Seeds 0 to 59, a round on each side, spread over the three levels, with tips and 45 barks. A separate model of the rules read about 3,400 screens, and agreed on the sightlines, the shading and `!`. It also checked the warnings, a seeker's tip count, who won, the tally and every moment of each replay.
- 18 rounds on Easy with the same moves three ways: waiting for each step, hurrying, and mixing in `w`, `t` and `?`. The routes and the next round's yard were the same.
- 108,000 random keys in bursts, with pastes, non-ASCII letters and the largest seeds. Nothing panicked.
- Shrinking the window while a step and a tip were due, Ctrl-Z and `fg`, bad seeds, no terminal, 16 colors and NO_COLOR.
- README.md's figures all came out the same again. On the seeds 5001 to 5200, Hard finds a child who keeps still in at least 84% of the rounds, on any square.

### For the owner to decide
These aren't counted as bugs. NOTES.md allows the first three. Each is on Medium, seeking.
1. **A bark can leave a stale tip.** Seed 17: `t` aims Towel M left. After `w` that's still aimed, under "This is a tip.", but `t` again gives Sheet J right. Nothing tells the player that asking again, which is free, would give other advice.
2. **"woof" covers most of a hem.** Seed 7: `w` covers four of the five cells of Sheet I's hem on that square. The ticket says that the mark "hides nothing else on that square". The sheet can still be read from its line.
3. **A held move doesn't say that it was held.** Seed 156: press `←`, Enter, `→`, Enter, quickly. The step brings out feet, so the second move waits, under the usual prompt. A quick player may think that it was made, and pick something else.
4. **The news asks what the bark has just answered.** Seed 17: after `w`, "woof" is on the feet's own square, and the news still says "Feet! But whose?". The shading is right.
