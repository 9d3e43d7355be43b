# Reviews

## 2027-01-09, at 20c6bfb
**No bug found.** Four things that NOTES.md or README.md allow, or don't cover, are listed for the owner.

### What I tried
- A separate model of the rules in Python, against the built program. 1,000 resumed games, heavy with
  ditches, had about 54,000 creeps and 6,600 cutoffs. Every season's map, marks, old border and story
  agreed, as did `banks`, `changes`, `look`, the forecast's map, `undo` and the verdict. I wrote the
  model after reading the code, so it could share a misreading of the spec.
- 100 live games from either bank, mixing orders, `hint`, `undo` and `foresight N`. The computer's orders,
  the lists of floods, the file and the resumed game all agreed with the model.
- A saved game cut at every byte, doubled, with Windows line endings, piped in as commands, and reached
  through a link, a hard link and a pipe. Also odd and long names, failed writes, and 200 kills during
  play, each of which left a game that resumed.
- Odd numbers, fields and options, the extreme seeds, color on a terminal, and the program piped into
  itself. A whole game at foresight 16 takes under 0.1 s.

### For the owner to decide, worst first
1. **A game left open overwrites whatever now has its file's name, with no warning.** With `--seed 194`,
   `save a.txt`, and leave it running. Rename a.txt to old.txt. In a second run, with `--seed 7`,
   `save a.txt`, wait ten times and quit. Type `foresight 4` in the first run. It answers as usual, and
   a.txt is now valley 194 with no seasons, so the other game is gone. The same happens to a text file
   put there, to the target of a link put there, and to the seasons of a second run that resumed the
   same file. NOTES.md allows it ("even if it was put there later"), but its rule 11 says that saving
   never overwrites another file. Should the game refuse to replace a file that isn't as it left it?
2. **A file cut short at the end of a line resumes as an earlier game, with no warning.** With
   `--seed 194`, `save a.txt` and wait four times. Keep the first seven lines, and `--resume` opens at
   season 3. README.md says that a damaged file is refused, but nothing in the file's form can show this
   damage. The program never writes such a file, though a bad copy could. Is that acceptable?
3. **A hint in season 15 can lose the game for timber that's never spent.** With `--seed 203`, follow
   `hint` every season. In season 15 it says `clear O9`, in 16 `wait`, and North wins by 91 to 89.
   `reinforce N8` in season 15 draws, and its forecast shows one more field than the hint's. NOTES.md
   allows this. It's rare: in 400 modeled games, taking the best forecast in season 15 instead ended
   with more land 4 times, and with less 8 times. Should a hint say when it prefers timber to land?
4. **Above about 6, more foresight doesn't make a clearly stronger rival.** These are the computer's wins
   in 200 games (seeds 0 to 99, from both banks) against a player who follows every hint. Should `help`
   or README.md say so, now that `foresight N` is how a player sets the difficulty?

   | Foresight | 1 | 2  | 3  | 4  | 5   | 6   | 8   | 12  | 16  |
   |-----------|---|----|----|----|-----|-----|-----|-----|-----|
   | Wins      | 8 | 35 | 67 | 95 | 110 | 123 | 127 | 126 | 118 |

## 2027-01-09, at 63aed6f
**No bug found.** I looked where the review above didn't. Three more things that NOTES.md allows are
listed for the owner, and the four above are still open.

### What I tried
- A checker that knows no rule of erosion and reads only what's printed, on 3,000 live games from either
  bank, with about 130,000 creeps and 7,400 cutoffs. The drawn river was always one course, and every
  field's owner could be read off the map. The marks, old border, counts and stories agreed with the
  shading, and no neck changed hands in the flood that broke it. Whenever the rival waited, the forecast's
  first flood came true.
- The advice in `rules`, by digging every neck that the player could in 2,000 games, and taking it back.
- `--watch` on 5,000 seeds, at foresights from 1 to 16, from both sides. The two differed only in + and -.
  North won 2,278, South 2,262, and 460 were drawn. 94% had a cutoff.
- 500 games saved by the first version that could resume (a381b71). Each resumed with the same history.
- A real terminal of 80 by 24, and commands after the game's end. Control characters and Unicode spaces
  around `save`, and names that look like options. A file's mode, resuming through /dev/fd, the current
  folder renamed and removed, signals, closed input and full output.

### For the owner to decide, worst first
5. **A failed save scrolls off the screen, and `quit` doesn't mention it.** In a terminal of 80 by 24,
   with `--seed 194`, `save keep/a.txt`, move the folder keep away, wait four times and quit. The screen
   never shows "Couldn't save" at a prompt, the program exits with 0, and the file has no seasons. The
   warning is the answer's first line, as the ticket on saving asked, but a season's answer takes 28 to
   34 lines without it. The column letters scroll off too, and README.md gives no size for the terminal.
   Should the warning be repeated by the prompt? Should `quit` warn of seasons that aren't saved? It
   doesn't in a game with no file either, and `q` is the key next to `w`.
6. **I can still dig a neck, as `rules` advises, and lose both loop and neck.** With
   `--seed 184 --estate north`, wait twice. F6 is the neck of the loop around G6. `dig F6` gives "South
   gains H4 G6.", and `wait` then gives South F6 too. The river touches that neck only at its corners, so
   nothing wears it. Of the 46,493 necks that I dug, 13,402 were like that, and none of those broke in
   that flood. Nor did 2,535 of the rest. In 3,252 of these cases the player lost some of the loop at once.
   `forecast dig F6` would show it, but `rules` says just "Dig a neck to keep a loop's land". Should it
   add that the current has to strike the neck?
7. **A flood can move the border and leave the river where it was, and call that a cutoff.** With
   `--seed 3284 --estate north`, give `dig M6`, `clear D3` and `dig C3`. In season 3 the ditches at L6 and
   M6 face each other, and both wear through. M6 creeps to South, which makes L6 a neck, and its cutoff
   puts the river back. So the maps show the same river there, with North's M6 now South's, and the story
   has "CUTOFF! ... the border stays behind. South keeps M6". This follows the ticket on necks, but it looks
   like the opposite of SPEC.md, and `rules` says that necks break "before any field creeps". In 52 of
   1,000 games of waiting, some field changed hands and ended that flood on the bank where it began, as I3
   does in season 4 of `--seed 848`. Should `rules` tell of necks that form during a flood, or the story
   say that the field crept first?
