# The River Is the Border

This is a duel for land, which you play against the computer by typing lines in a terminal. Two estates,
North and South, face each other across a winding river. In each season you build a wall, clear trees,
dig a ditch or wait. The computer does the same, and then a flood wears at the banks. Whoever holds more
fields after 16 seasons wins.

The river moves in two ways. When it **creeps** through a field, that field goes to whoever owns the
land that faced it across the water. When it breaks through the neck of a loop, that's a **cutoff**,
which moves only the river. The old border stays behind, and the loop's fields are stranded across the
water, where they still count for their owner but can't be worked.

```
     A   B   C   D   E   F   G   H   I   J
               ·╌╌╌·               ·╌╌╌·          South is shaded
 4   ^   :  ♣# ╎░,░╎ ,   #   #   # ╎░,+╎♣=        ═ river   ╌ old border
           ·╌╌╌·░░░╔═══════════════════╗          + gained  - lost  ± both
 5   ^   : ╎░,+░░,░║░,░░░#░░░#░░░,░░░,░║ :        ♣ trees   # wall
   ════╗   ·╌╌╌·╌╌╌║░░░░░░░░░░░░░░░░░░░║          , . : = soft to hard soil
 6 ░░^░║ :   :  ♣= ║♣#░░♣.░░░.░░░:░░░.░║ :
   ░░░░╚═══╗   ╔═══╝░░░░░░░░░░░░░░░░░░░╚═══
 7 ░░^░░░#░║ ,-║░#░░░=░░░.░░░.░░♣.░░♣.░░░.░
```

## Playing

Run `stet build`, which writes the program to tmp/main. It needs a terminal that shows UTF-8. A season's
answer can take 37 lines, so a terminal of about 80 by 40 suits it.

- `tmp/main` starts a game in a new valley, with you as South.
- `tmp/main --estate north --foresight 1` makes you North, and gives you an easier rival.
- `tmp/main --seed 12 --watch` has the computer play both estates in valley 12.
- `tmp/main --resume duel.txt` goes on with a game that you saved.

In a game, type `rules` for the treaty, `help` for all of the commands, and `quit` to leave.

### A first game

Start with `tmp/main --seed 7`. The program draws the valley, and ends with these lines:

```output
North has 90 fields and 4 timber. South has 90 fields and 4 timber.
Floods to come: great, high, great, high, low, high, ...
Season 1 of 16. Your order, South? (or help)
```

A field is named by its column and its row. The river bends against your field L7, so ask about that:

```input
look L7
```
```output
L7 is South's: loam, with a strength of 26.
```

Questions take no time. To see what the next four floods would do if you built a wall there, type:

```input
forecast reinforce L7
```

The answer is a map of that future, and then:

```output
The great flood of season 1: the banks hold.
The high flood of season 2: the banks hold.
The great flood of season 3: the banks hold.
The high flood of season 4:
  South gains G4 H4 M6.
You would hold 93 fields, and you hold 90 now.
```

Now build the wall. That's an order, so it ends the season:

```input
reinforce L7
```

After the new map, you learn what your rival did, which the forecast couldn't know:

```output
North built a wall at G4. South built a wall at L7.
The great flood of season 1: the banks hold.

North has 90 fields and 2 timber. South has 90 fields and 2 timber.
Floods to come: high, great, high, low, high, great, ...
Season 2 of 16. Your order, South? (or help)
```

The map has a `!` on I5, because the next flood will take that field if nobody acts. Let it come:

```input
wait
```
```output
North built a wall at H4. South waited.
The high flood of season 2:
  North gains I5.

North has 91 fields and 0 timber. South has 89 fields and 2 timber.
Floods to come: great, high, low, high, great, great, ...
Season 3 of 16. Your order, South? (or help)
```

Play on from there. `banks` lists the fields that the next flood will wear, `hint` suggests an order,
and `changes` maps every field that has changed hands so far.

### An easier or a harder rival

The computer's foresight is how many floods it looks ahead, which is four unless you change it. Each
prompt lists the next six floods, or as many as the computer looks ahead if that's more. Your own
forecasts and hints always look four floods ahead.

During a game, `foresight 2` sets the number, from 1 to 16, starting with the computer's order for this
season. That takes no time, and `undo` leaves it as you set it. If your rival would now see more floods
than the prompt listed, the answer lists them too. `foresight` alone tells you the number.

A foresight above about 6 is hardly stronger. Against a player who follows every hint, the computer won
this many of 400 games:

| Foresight | 1  | 4   | 6   | 8   | 16  |
|-----------|----|-----|-----|-----|-----|
| Wins      | 17 | 189 | 237 | 254 | 244 |

### Taking a season back

`undo` takes back the last season, with both orders and the flood. You can repeat it, even after the
game's end. You've then seen your rival's order, so the verdict says how many seasons you took back.

### Saving and resuming

`save duel.txt` keeps the game in that file, as plain text. From then on the file is brought up to date
after every season, undo and `foresight N`. `save` refuses the name of any other file that exists. Saving
under a new name leaves the old file as it stands, and a game that's never saved writes nothing.

The game replaces its file only while that holds exactly the bytes that this run last wrote, or read on
resuming, and makes it again if it's missing. If anything else has changed it, such as a second run of the
same game, the write fails and the file is left alone, so save under another name. A change that another
program makes in the very instant of a write may slip through, and be lost.

If a write fails, you're told, play goes on, and the next write tries again. Until one succeeds, `quit`
stays in the game and warns you. A second `quit` leaves, if you've typed nothing but blank lines since.
The end of the input always leaves at once.

`--resume duel.txt` goes on with a saved game, and keeps that file up to date in turn. It takes no other
option. A damaged file, or one with an order that the rules forbid, is refused with the number of its
first bad line. But a file that has lost whole seasons from its end resumes as an earlier game, with no
warning, since nothing in it shows the loss.

## What's proved

Stet's prover has checked the game's main rules for every input, and not only for examples. In short:

- The river is always one connected course, every field has one owner, and a cutoff changes no owner.
- Erosion doesn't depend on who owns the land or who ordered a work.
- The computer gives only allowed orders. It doesn't see yours first, or any flood beyond its foresight.
- Playing a season and taking it back gives the game before it.
- No saved file can bring about a season that the rules forbid.
- A file is replaced only on condition that it's missing or has the bytes that the run remembers.

The proofs cover the rules, and not the code that reads your commands and prints the answers. So it's
only tested that a command does the right thing with what you typed, and that its answer is right.
Crashes are ruled out only where that's said below. The rest of this section says exactly what's proved,
and where each proof stops.

### The river
- It's always one connected course from source to mouth, and never touches itself.
- Working out a flood's wear and moves can't crash, whatever shape the river has.
- When a field gives way, that's creep if the river moves only around that field, and a cutoff if it
  leaves a loop behind. A flood records each move as the kind that it was, and leaves the river where
  those moves took it. Finding which bank a field is on is only tested, here and under Orders.

### The land
- Every field has exactly one owner, so the two estates' counts always add up to the whole valley.
  Which count is whose, and so who wins, is only tested.
- A cutoff changes no owner. A field changes hands only if it crept, and only if it was on the
  riverbank, wasn't rock, and was worn through by that flood.
- A field that's a neck as the season begins never creeps in that season's flood, and keeps its
  owner. A neck is any field that the river leaves and comes back to.
- A field that creeps goes to the owner of the field that faced it, provided that one didn't creep
  in the same flood. Random games test the rule without that proviso.

### Floods and works
- A field that stands loses the wear of every stretch that strikes it, down to 0, and is otherwise
  unchanged. Which bank a stretch strikes, and how hard, are only tested.
- Necks give way first and then the other fields, each group from source to mouth. A field goes at
  most once in a flood, and becomes bare silt. Of those that are struck and worn through, the first
  in that order always goes. Which later ones are spared, and which of several stretches decides the
  facing field, are only tested.
- A wall adds 20 to what's left of a field's strength, a ditch leaves 1, and clearing only fells
  trees. None of them changes another field.
- A season's erosion depends on the terrain, the works and the flood, and not on who owns what. Two
  works on different fields have the same effect in either order.

### Orders
- An order is allowed exactly when the field is yours, on your own bank and not rock, it suits the
  work, and you have the timber.
- No season is played with an order that isn't allowed, whether it's yours or the computer's. Each
  estate pays 2 timber for its own wall or 1 for its ditch, and gets 3 for clearing.
- The computer chooses from the game as the season began, so its order can't depend on yours.
- When it looks ahead, it plays the real rules, with the order that it's trying and no other orders.
- It takes the best-scoring order on its list, or the first of equals, and acts only if that beats
  waiting. The scoring, and that the list has every allowed order, are only tested.
- Its order doesn't depend on any flood beyond its foresight. That you're shown all of the floods that
  it sees is only tested.

### Changing the foresight
- Setting it changes nothing else in the game: no season that's been played, no field, timber or flood,
  and not the count of undos.
- The computer then gives the same order as one that already had that foresight, in the same position.
- If it now sees more floods than a prompt would have listed, the answer ends with a new list. Which
  floods that list names, and how many, are only tested.
- Playing a season, setting the foresight and taking the season back leaves the new foresight.

### Maps
- A field has a +, - or ± exactly when it changed hands in a flood that the map covers: + or - if
  that came to a gain or a loss, and ± if it came back. No other mark hides a !.
  Choosing those floods, and putting each field in its place on the map, are only tested.

### Saving, resuming and taking back
- Playing a season and taking it back gives exactly the game before it, with the same history, and
  adds 1 to the count of undos.
- New, resumed or taken back, a game is always what its seasons' orders made of its seed's valley,
  and each of those orders was allowed. So no file can bring about a season that the rules forbid.
- A game that resumes has the settings and every pair of orders that were read from its file. That a
  file reads back as it was written, that a good one is accepted, and which line is blamed in a bad
  one, are only tested.
- Games with the same seed and orders have the same river, land, timber and floods in every season.
- The program writes a file in just two ways: it creates one whose name is free, or it writes the game's
  own file whole, on condition that it's missing or has the bytes that the run remembers. After a write
  that succeeds, those are the bytes that it wrote. Which bytes it remembers after resuming, or after a
  write that fails partway, is only tested, as is the library's comparing them with the file.
- If the last write to the game's own file failed, `quit` leaves only straight after its warning, not
  counting blank lines. That it does leave then, and at once in any other game, is only tested. So is
  where a failed write is told in the answer.
- `save` moves the game to another file only if it created that file. That a resumed game writes to the
  file that you named, that each season, undo and new foresight is written, and that a kill, a power
  cut or a full disk leaves a whole game, are only tested.

## What's only tested

These are only tested too, besides the parts that are named above.

- Whole floods are compared with a slow, plain version in src/plain_flood.tests. That shares the code
  that moves the river, which is tested on examples and on random courses.
- Neither bank is favored. With north and south swapped, a game has the opposite result, and the
  computer gives the same orders.
- The computer sees exactly as many floods ahead as `--foresight` or `foresight N` says, and wins more
  land by looking four floods ahead than one.
- The right fields are stranded or marked `!`, and the rest of the map is drawn as it should be.
- The options, commands, reports, forecasts, hints, color and drawing of new valleys all work as described.
