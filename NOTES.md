# Notes

## Open questions about the spec
- **How far does a height "cover"?** Taken literally: one metre across for each metre of height, so
  a 20 m tree reaches 20 m. Real squirrels do about twice that.
- **What does it mean to "isolate" a den?** Taken widely: the den loses its last round trip to food,
  or its last round trip to another family, or its own tree. Empty dens are named too.
- **Can a cut isolate a den that's already stranded?** Taken as no, since it has no round trip to
  lose. So the game can say "No den would be isolated" of a cut that takes a stranded family's one-way
  route to a refuge, or the sapling that would have fed it, and the family then starves. The
  alternative is to name that den too.
- **Can windfall strand a family from a mate that it didn't have yet?** Taken as yes, if this year's
  growth or another family's escape would have brought it one, but for the wind. The alternative is
  to say only that it has no round trip to a mate.
- **How does a game end?** The spec doesn't say. README.md gives the goal that was chosen.

## Rules that must always hold
1. A squirrel never glides further than the tree that it leaves is tall, and can always glide that
   far.
2. Food counts for a den only if a squirrel can get there and back, and so does a mate.
3. No tree is felled until I confirm the cut, and before that I'm told of every den that it would
   isolate, and of no others.
4. A taller tree never fetches less than a shorter one.
5. The survey names every stranded family, and blames cutting or windfall truthfully. No family
   starves or dies out unless the survey before warned of that very end.
6. The books balance: I'm paid what I was quoted, and never charged for something that was refused.

## Other rules that a player would notice
The game's `rules` command gives the prices, the growth rates and the needs of a litter.
- A year ends in this order: growth, windfall, new hollows, escapes, litters, and kits settling.
- A family that stays stranded from food doesn't try to breed, so the survey leaves out its mates.
- The warning before a cut is about the wood as it stands, without the coming growth or wind.
- The risk of windfall that `look` gives is for the end of this year, when the trees have grown.
- Windfall is blamed if the family would have had its round trip without this year's wind, in the
  den that it would then have had. Otherwise cutting is, if it took the family's food or mate.
- A family that escapes and leaves its last mate behind is stranded from mates too, unless it was
  already stranded from food a year ago and nothing this year is to blame.
- Only the height of the launch matters. A squirrel can land on a sapling, but can't leave it.
- A family's tree can't be felled, and the wind spares it. An empty den goes with its tree.
- An escaping family or a kit takes the nearest empty den with food that it can reach, even one way.
- A year spent stranded from food doesn't count toward the four years without a litter.
- Any line but `yes` or `y` calls off a question. The marks stay, and a command is still obeyed.
- A year can't end while trees are marked. Ending one without enough to live on takes a yes.
- In a command with several plots, one that's refused doesn't stop the rest, but a misspelt one does.
- The same seed and the same moves give the same game. Nothing is saved, and the game stops at
  `quit` or the end of the input.
