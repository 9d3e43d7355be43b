# Notes

## Rules that must always hold
1. The river is one connected course from source to mouth, and never touches itself.
2. Every field has exactly one owner.
3. A cutoff never changes who owns a field. Only creep does, one field at a time.
4. My works affect erosion by the same rules as my rival's.
5. The computer gives only orders that I could give in its place, and never sees mine first. It
   plays the two banks alike.
6. The maps show every field that I gain or lose, and mark no other as gained or lost.
7. A field that's a neck on the map when I give my order never creeps in the coming flood, so it
   can't change hands in it.
8. The computer's order never depends on a flood that my prompt hasn't shown, counting the list
   that `foresight N` adds to it.
9. A resumed game is exactly the game that I left, and `undo` gives exactly the game before that
   season, apart from the count of seasons taken back, and the foresight, which stays as I last set it.
10. No file can bring about a season that the rules forbid.
11. However the program stops, my file holds a whole game, and saving never replaces a file that isn't
    as this run left it.
12. Changing the foresight alters no season that's been played, and no field, timber or flood.
13. From then on, the computer chooses just as one that had always had that foresight would in the same
    position.
14. `quit` never leaves a game whose last write failed without warning me first.

## Other rules
src/rules.txt has the rules that the player is told. These are the rest.
- Each estate starts with 90 fields and 4 timber. Equal counts at the end are a draw.
- A field that creeps goes to the owner of the field that faced it, even where that changes nothing,
  as when one estate holds both banks.
- A stranded field counts in full, and can't be worked.
- The outermost fields are rock. They count, but never wear and can't be worked.
- A wall needs a riverbank. Clearing and digging don't. A field takes one wall or ditch, which lasts
  until the field gives way.
- A ditch always leaves a strength of 1, even in a spared field that had 0.
- Trees halve each stretch's wear once, however many stand beside it, and the half is rounded up.
- A field is a neck if the river leaves it and comes back, even to one corner. Such a neck may stay on
  its own bank after the cutoff.
- A field that gives way, even as a neck, becomes bare silt. Wear doesn't heal with time, and trees
  don't regrow.
- A flood wears all of the banks at once. Of the fields that are worn through, those that were necks
  as it began take their turns first, and then the others. Each group goes from source to mouth, by
  the stretches that strike them, and a field gives way at most once in a flood.
- A field is spared if all of the water that struck it has already moved, and so is a neck that an
  earlier cutoff has left no longer one, even if creep then makes it one again. It keeps its owner,
  soil, trees and works, with a strength of 0, and any strike in a later flood wears it through.
- A field that only becomes a neck during a flood gives way as a cutoff, in its ordinary turn.
- If several stretches strike a field, the one furthest upstream that still flows decides when its
  turn comes, and which field faced it.
- If fields change hands in a flood and end it on the bank where they began it, its story ends "The
  border moved at F7 E8 by creep, before the cutoff." That names them all, row by row from west to east.
- The size of every flood is fixed by the seed. The prompt shows the next six, or as many as the
  computer now looks ahead if that's more, or all that are left if that's fewer. The line ends with
  ", ..." if more floods follow, and with "." if none do.
- `foresight N` answers "North now looks N floods ahead.", even if N was already set, or fewer floods
  are left. It adds the "Floods to come" line exactly when that's longer than with the number that N
  replaces, even if an earlier setting had shown those floods.
- N is read like the number in `map 3`, so `02` and `+2` mean 2. Anything but one number from 1 to 16
  changes nothing. `foresight` has no short form, since `f` is `forecast`.
- A change of foresight isn't counted as an undo, and neither `history` nor the verdict mentions it.
- The computer's projections, and the player's forecasts and hints, suppose that nobody else acts.
  The player's always look four floods ahead.
- The computer waits unless an order looks better. Of equally good orders, it takes the one nearest
  its own rim, and then the one furthest west.
- Until the last season the computer values timber as well as land, and may clear trees where another
  work would save or gain a field. Hints do the same.
- A new valley is the one of 20 drawn that would end most evenly with no works.
- A refused order or a mistyped line costs no season. The end of the input quits.
- A forecast's map marks the gains and losses from now to its last flood. On that map and `changes`,
  + and - go by a field's first and last owners. One that changed hands and came back is marked ±,
  and is left out of the lists of gains under `changes`.
- `!` marks a field that the next flood takes if nobody acts. Beside a + or -, it stands to the
  left of the soil, as in `!,+`.
- With `--watch`, + and - are from the side of `--estate`.
- Maps are colored only on a terminal, and not if NO_COLOR is set.
- `undo` answers "Season N is taken back." and then as `map` would. Only an undo that succeeds is
  counted, and a count above 0 ends the verdict's line, even in a draw.
- The count goes up to 9223372036854775807, which only an edited file can reach. There `undo` is
  refused, since it couldn't be counted.
- The game's file is written by `save`, and after each season, each undo and each `foresight N`, even
  with the same number, before the answer is printed. Nothing else writes it, not even opening it or
  quitting. It has the present foresight, and no earlier one.
- If a write fails, the answer has "Couldn't save to FILE: " and the reason. That's just above the last
  line for an order or `undo`, and first for `save` or `foresight N`. The season, undo or foresight
  stands, and the next one tries again. A refused or failed `save` leaves the game with the file that
  it had.
- Only a write to the game's own file counts for `quit`'s warning, so a refused or failed `save` under
  another name neither brings it nor ends it. It comes even if the failed write had nothing new in it.
- `save` takes any path, as it's typed, so `~` isn't expanded. It refuses a name that anything has,
  even a folder or a broken link, unless it's the name of the game's file, spelled the same. So
  `./a.txt` is refused when the game's file is `a.txt`.
- Only its bytes decide whether the game's file may be replaced, so a copy that's put back will do. Other
  bytes won't, even an earlier state of this game, or just what this run was about to write.
- A link with the file's name is followed, and if it leads to no file, that file is made. A pipe or a
  folder fails with its own reason. So does a name in /dev, such as /dev/fd/3, which can be resumed but
  can't be replaced whole.
- If a write fails once its bytes are in place, they count as this run's, provided that they can be
  read back. If they can't, later writes take them for a change by something else.
- A file's lines have to be spelled just as the game writes them, so `d F4`, `dig f4`, `seed 07`,
  extra spaces and blank lines are refused. Windows line endings, a byte order mark and a missing last
  newline are fine.
- A refused file's message names the first bad line, whether it's missing, out of form or range, past
  season 16, or has an order that wasn't allowed. That exits with 1, as does a file that can't be read.
- `--resume` with `--seed`, `--estate`, `--foresight` or `--watch` exits with 2, even if the value is
  the default or the file's own.
