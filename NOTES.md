# Notes

## Open questions
- SPEC.md doesn't say who gains a field that creeps where the river is no longer the border. Here
  it goes to whoever owns the field facing it across the water, so that nothing changes hands where
  one estate holds both banks.
- SPEC.md doesn't say what a stranded field is worth. Here it counts in full, but can't be worked.

## Rules that must always hold
1. The river is one connected course from source to mouth, and never touches itself.
2. Every field has exactly one owner.
3. A cutoff never changes who owns a field. Only creep does, one field at a time.
4. My works affect erosion by the same rules as my rival's.
5. The computer gives only orders that I could give in its place, and never sees mine first. It
   plays the two banks alike.
6. The maps show every field that I gain or lose, and mark no other as gained or lost.

## Other rules
src/rules.txt has the rules that the player is told. These are the rest.
- Each estate starts with 90 fields and 4 timber. Equal counts at the end are a draw.
- The outermost fields are rock. They count, but never wear and can't be worked.
- A wall needs a riverbank. Clearing and digging don't. A field takes one wall or ditch, which lasts
  until the field gives way.
- A field that gives way, even as a neck, becomes bare silt. Wear never heals, and trees don't regrow.
- Worn fields give way from source to mouth, each at most once in a flood. One that's spared because
  the water has already moved keeps a strength of 0, and goes when it's next struck. A ditch raises
  that to 1, which any strike still wears through.
- If several stretches strike a field, the one furthest upstream that still flows decides which
  field faced it.
- The size of every flood is fixed by the seed. The prompt shows the next six.
- The computer's projections, and the player's forecasts and hints, suppose that nobody else acts.
  The player's always look four floods ahead.
- The computer waits unless an order looks better. Of equally good orders, it takes the one nearest
  its own rim, and then the one furthest west.
- A new valley is the one of 20 drawn that would end most evenly with no works.
- A refused order or a mistyped line costs no season. The end of the input quits, and nothing is saved.
- A forecast's map marks the gains and losses from now to its last flood. On that map and `changes`,
  + and - go by a field's first and last owners. One that changed hands and came back is marked ±,
  and is left out of the lists of gains under `changes`.
- `!` marks a field that the next flood takes if nobody acts. Beside a + or -, it stands to the
  left of the soil, as in `!,+`.
- With `--watch`, + and - are from the side of `--estate`.
- Maps are colored only on a terminal, and not if NO_COLOR is set.
