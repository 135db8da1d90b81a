# Notes

## Open questions about the spec
- **"No ingredient is used by two recipes"** may be about one piece of clay, or about clay as a
  kind. The game keeps both: no piece is used twice, and each kind is an ingredient of one recipe at
  most. What a shelter or a camp costs to build isn't counted as a recipe.
- **A planet has two twilights.** Only dusk is taken to be livable. Dawn is when things thaw.
- **Whose are abandoned goods?** "Your caravan finds it again" is taken to mean that they stay yours,
  and that only your own shelter affects them.

## Rules that must always hold
1. Workers act only inside the twilight.
2. What I leave behind comes back as the published recipes say, frozen, then thawed, then baked,
   whether or not anyone is watching.
3. No ingredient is used by two recipes.
4. Nobody moves out of turn, uses more workers or wagon room than they have, or touches my goods.
5. Goods never appear or vanish unless they're gathered, weathered or built with, and every camp
   that scores was paid for.
6. Nobody sees what has happened to the land before the twilight comes back to it.
7. A move that the server has confirmed is never lost, and one that it refused changes nothing.
