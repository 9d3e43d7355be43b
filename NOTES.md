# Notes

## Open questions
- SPEC.md doesn't say who gains a field that creeps where the river is no longer the border. Here
  it goes to whoever owns the field facing it across the water, so that nothing changes hands where
  one estate holds both banks.
- SPEC.md doesn't say what a stranded field is worth. Here it counts in full, but can't be worked.

## Rules that must always hold
1. The river is one connected course from source to mouth, and never touches itself.
2. Every field has exactly one owner.
3. A cutoff never changes who owns a field. Only creep does, one field at a time.
4. My works affect erosion by the same rules as my rival's.
5. The computer gives only orders that I could give in its place, and never sees mine first.
6. The maps show every field that I gain or lose, and mark no other as gained or lost.
