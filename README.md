# The River Is the Border

A duel for land, played a line at a time in a terminal. Two estates face each other across a winding
river. Each season you reinforce a bank, clear trees or dig, the computer does the same, and then the
flood comes. A field that the river **creeps** through changes hands. A **cutoff** moves only the
river, and leaves the old border behind. Whoever holds more fields after 16 seasons wins.

```
     A   B   C   D   E   F   G   H   I   J
               ·╌╌╌·               ·╌╌╌·          South is shaded
 4   ^   :  ♣# ╎░,░╎ ,   #   #   # ╎░,+╎♣=        ═ river   ╌ old border
           ·╌╌╌·░░░╔═══════════════════╗          + gained  - lost
 5   ^   : ╎░,+░░,░║░,░░░#░░░#░░░,░░░,░║ :        ♣ trees   # wall
   ════╗   ·╌╌╌·╌╌╌║░░░░░░░░░░░░░░░░░░░║          , . : = soft to hard soil
 6 ░░^░║ :   :  ♣= ║♣#░░♣.░░░.░░░:░░░.░║ :
   ░░░░╚═══╗   ╔═══╝░░░░░░░░░░░░░░░░░░░╚═══
 7 ░░^░░░#░║ ,-║░#░░░=░░░.░░░.░░♣.░░♣.░░░.░
```

## Playing

`stet build` writes the program to tmp/main. It needs a terminal that shows UTF-8.

    tmp/main                                  # a new valley, with you as South
    tmp/main --estate north --foresight 1     # an easier rival, who looks one flood ahead, not four
    tmp/main --seed 12 --watch                # the computer plays both estates

Type `rules` for the treaty, and `help` for the commands. With `--seed 7`, try this opening:

    banks                     (what the next flood will wear)
    forecast reinforce L7     (four floods ahead, if you built a wall there)
    reinforce L7              (build it, which ends the season)
    changes                   (every gain and loss so far)

## What's proved

- The river is always one connected course from source to mouth, and never touches itself.
- Every field has exactly one owner, so the two estates' counts always add up to the whole valley.
- Settling a cutoff changes no owner, and in a season a field changes hands only if the flood
  reports that it crept. A move of the river counts as creep exactly when the only river that it
  dries up touched that one field. That the flood passes this on correctly is only tested.
- A season's erosion depends on the terrain, the works and the flood, and not on who owns what. Two
  works on different fields have the same effect in either order.
- The computer only gives orders that pass the same check as yours, and that check lets nobody work
  a rival's land or overspend timber.
- A field's mark is + or - exactly when it was gained or lost between the two states that a map
  compares. Choosing those states, and putting the mark in its place, are only tested.

## What's only tested

- How much each bank wears, what each work does, and which fields are stranded.
- That the rules favor neither bank: a game with north and south swapped has the opposite result.
- That the computer's order doesn't depend on yours, and that it wins more by looking further.
- The commands, reports, forecasts and drawing of new valleys.

That each season's orders are allowed is also checked as the game runs.
