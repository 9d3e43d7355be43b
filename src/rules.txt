The treaty
  Hold more fields than your rival after 16 seasons. Each season, both estates
  order one work without seeing the other's, and then the flood comes.
  CREEP: a field that wears through is laid down as silt on the other bank,
  and goes to whoever owns the field that faced it across the water.
  CUTOFF: if that field is the neck of a loop, the river takes the short way,
  and no field changes hands. The loop's fields are stranded across the water.
  They still count, but they can't be worked.
  Necks break first, before any field creeps. A field that's a neck when you
  give your order can't creep in that flood, so it can't change hands.
  Creep can make a new neck, which may break in the same flood. What has
  already crept stays with its new owner.
The river
  It flows from west to east, and each bend wears at its outer bank. A high
  flood wears twice as much as a low one, and a great flood three times.
  Silt can take 14 wear, sand 16, loam 26 and clay 40. Rock never wears.
  Trees on either bank halve the wear of the water beside them.
The works
  A wall adds 20 to a bank's strength, and throws the current that strikes it
  at the other bank, two and three fields downstream.
  Clearing the inside of a bend speeds it into your rival's land.
  A ditch leaves a field with a strength of 1, and draws the river to it. Dig a
  neck to keep a loop's land, or give up a field to start a new bend.
  A ditch gives way only if the current strikes it, and it never strikes a
  field that it touches only at the corners. Try forecast dig F4 first.
