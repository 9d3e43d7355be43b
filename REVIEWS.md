# Reviews

## 2027-01-09, at 20c6bfb
**No bug found.** Four things that NOTES.md or README.md allow, or don't cover, are listed for the owner.

### What I tried
- A separate model of the rules in Python, against the built program. 1,000 resumed games, heavy with
  ditches, had about 54,000 creeps and 6,600 cutoffs. Every season's map, marks, old border and story
  agreed, as did `banks`, `changes`, `look`, the forecast's map, `undo` and the verdict. I wrote the
  model after reading the code, so it could share a misreading of the spec.
- 100 live games from either bank, mixing orders, `hint`, `undo` and `foresight N`. The computer's orders,
  the lists of floods, the file and the resumed game all agreed with the model.
- A saved game cut at every byte, doubled, with Windows line endings, piped in as commands, and reached
  through a link, a hard link and a pipe. Also odd and long names, failed writes, and 200 kills during
  play, each of which left a game that resumed.
- Odd numbers, fields and options, the extreme seeds, color on a terminal, and the program piped into
  itself. A whole game at foresight 16 takes under 0.1 s.

### For the owner to decide, worst first
1. **A game left open overwrites whatever now has its file's name, with no warning.** With `--seed 194`,
   `save a.txt`, and leave it running. Rename a.txt to old.txt. In a second run, with `--seed 7`,
   `save a.txt`, wait ten times and quit. Type `foresight 4` in the first run. It answers as usual, and
   a.txt is now valley 194 with no seasons, so the other game is gone. The same happens to a text file
   put there, to the target of a link put there, and to the seasons of a second run that resumed the
   same file. NOTES.md allows it ("even if it was put there later"), but its rule 11 says that saving
   never overwrites another file. Should the game refuse to replace a file that isn't as it left it?
2. **A file cut short at the end of a line resumes as an earlier game, with no warning.** With
   `--seed 194`, `save a.txt` and wait four times. Keep the first seven lines, and `--resume` opens at
   season 3. README.md says that a damaged file is refused, but nothing in the file's form can show this
   damage. The program never writes such a file, though a bad copy could. Is that acceptable?
3. **A hint in season 15 can lose the game for timber that's never spent.** With `--seed 203`, follow
   `hint` every season. In season 15 it says `clear O9`, in 16 `wait`, and North wins by 91 to 89.
   `reinforce N8` in season 15 draws, and its forecast shows one more field than the hint's. NOTES.md
   allows this. It's rare: in 400 modeled games, taking the best forecast in season 15 instead ended
   with more land 4 times, and with less 8 times. Should a hint say when it prefers timber to land?
4. **Above about 6, more foresight doesn't make a clearly stronger rival.** These are the computer's wins
   in 200 games (seeds 0 to 99, from both banks) against a player who follows every hint. Should `help`
   or README.md say so, now that `foresight N` is how a player sets the difficulty?

   | Foresight | 1 | 2  | 3  | 4  | 5   | 6   | 8   | 12  | 16  |
   |-----------|---|----|----|----|-----|-----|-----|-----|-----|
   | Wins      | 8 | 35 | 67 | 95 | 110 | 123 | 127 | 126 | 118 |
