# Notes

## Rules that must always hold
1. The river is one connected course from source to mouth, and never touches itself.
2. Every field has exactly one owner.
3. Only creep changes who owns a field, one field at a time, and a cutoff never does. A field that's a
   neck on the map when I give my order never creeps in the coming flood.
4. My works affect erosion by the same rules as my rival's.
5. The computer gives only orders that I could give in its place, and plays the two banks alike. Its
   order never depends on mine, or on a flood that neither my prompt nor `foresight N` has shown me.
6. The maps show every field that I gain or lose, and mark no other as gained or lost.
7. Changing the foresight alters no season that's been played, and no field, timber or flood. From then
   on, the computer chooses just as one that had always had that foresight would in the same position.
8. `undo` gives exactly the game before that season, apart from the count of seasons taken back, and
   the foresight, which stays as I last set it.
9. A resumed game is exactly the game that I left, and no file can bring about a season that the rules
   forbid.
10. However the program stops, my file holds a whole game. Saving never replaces a file that isn't as
    this run left it, and `quit` never leaves a game whose last write failed without warning me first.

## Other rules
These are the ones that SPEC.md, README.md and the game's own `rules` (src/rules.txt) don't give.

### The valley and the works
- A new valley is the one of 20 drawn that would end most evenly with no works. Its seed fixes the size
  of every flood. Each estate starts with 90 fields and 4 timber, and equal counts at the end are a draw.
- The outermost fields are the rock. They count for their owners.
- A wall needs a riverbank. Clearing and digging don't. A field takes one wall or ditch, which lasts
  until the field gives way. A ditch leaves a strength of 1 even in a field that had 0.
- Trees halve each stretch's wear once, however many stand beside it, and the half is rounded up. Wear
  doesn't heal with time, and trees don't regrow.

### Floods
- A flood wears all of the banks at once, before any field gives way. If several stretches strike a
  field, the one furthest upstream that still flows decides when its turn comes, and which field faced it.
- A field is a neck even if the river comes back to just one of its corners, and such a neck may stay on
  its own bank after the cutoff. One that only becomes a neck during a flood gives way as a cutoff, in
  its ordinary turn.
- A field is spared if all of the water that struck it has already moved, and so is a neck that an
  earlier cutoff has left no longer one, even if creep then makes it one again. It keeps its owner,
  soil, trees and works, with a strength of 0, and any strike in a later flood wears it through.
- If fields change hands in a flood and end it on the bank where they began it, its story ends "The
  border moved at F7 E8 by creep, before the cutoff." That names them all, row by row from west to east.

### The computer and its foresight
- Of equally good orders, the computer takes the one nearest its own rim, and then the one furthest west.
  Until the last season it values timber as well as land, and may clear trees where another work would
  save or gain a field. Hints do the same.
- A list of the floods to come stops at the game's last. It ends with ", ..." if more follow, and with
  "." if none do.
- `foresight N` reads N like the number in `map 3`, so `02` and `+2` mean 2, and anything but one number
  from 1 to 16 changes nothing. It answers "North now looks N floods ahead.", even if N was already set
  or fewer floods are left. It adds the list exactly when that's longer than with the number that N
  replaces, even if an earlier setting had shown those floods.

### Commands and maps
- A refused order or a mistyped line costs no season.
- Forecasts and hints suppose that nobody else acts.
- A forecast's map marks the gains and losses from now to its last flood. A field that's marked ± is
  left out of the lists of gains under `changes`. With `--watch`, + and - are from the side of `--estate`.
- `!` marks a field that the next flood takes if nobody acts. Beside a + or -, it stands to the left of
  the soil, as in `!,+`.
- Maps are colored only on a terminal, and not if NO_COLOR is set.
- `undo` answers "Season N is taken back." and then as `map` would. Only an undo that succeeds is
  counted, and a count above 0 ends the verdict's line, even in a draw. At 9223372036854775807, which
  only an edited file can reach, `undo` is refused.

### The game's file
- `save` takes any path as it's typed, so `~` isn't expanded. It refuses a name that anything has, even
  a folder or a broken link, unless it's the name of the game's file, spelled the same. So `./a.txt` is
  refused when the game's file is `a.txt`.
- The file is written before the answer is printed, even if nothing in it is new, and never on opening
  it or quitting. It has the present foresight, and no earlier one.
- A link with the file's name is followed, and if it leads to no file, that file is made. A pipe or a
  folder fails with its own reason. So does a name in /dev, such as /dev/fd/3, which can be resumed but
  can't be replaced whole.
- Only its bytes decide whether the file may be replaced, so a copy that's put back will do. An earlier
  state of this game won't, and nor will just what this run was about to write. If a write fails once
  its bytes are in place, they count as this run's, provided that they can be read back.
- A failed write's warning is "Couldn't save to FILE: " and the reason. That's just above the last line
  for an order or `undo`, and first for `save` or `foresight N`. The season, undo or foresight stands.
  A refused or failed `save` under another name leaves the game with the file that it had, and neither
  brings nor ends `quit`'s warning.
- A file's lines have to be spelled just as the game writes them, so `d F4`, `dig f4`, `seed 07`, extra
  spaces and blank lines are refused. Windows line endings, a byte order mark and a missing last newline
  are fine. A line is also bad if it's missing, out of range or past season 16.
- `--resume` exits with 1 if the file is refused or can't be read. With another option it exits with 2,
  even if the value is the default or the file's own.
