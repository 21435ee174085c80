# Notes

## Open questions about the spec
None.

## Rules that must always hold
1. A squirrel never glides further than the tree that it leaves is tall, and can always glide that
   far.
2. Food counts for a den only if a squirrel can get there and back, and so does a mate.
3. No tree is felled until I confirm the cut, and before that I'm told of every den that it would
   isolate, and of no others. A family's den is always named if the cut leaves it stranded or starving
   and takes its last box site. If I then end the year at once, and no tree blows down and no hollow
   is dug, "would starve this year" named exactly the families that starve and otherwise wouldn't
   have, and "would die out this year" exactly those that die out and would otherwise have lived.
4. A taller tree never fetches less than a shorter one.
5. The survey names every stranded family, and blames cutting or windfall truthfully, for lost food
   and for a missing mate. No family starves or dies out unless the survey before warned of that very
   end.
6. The books balance: I'm paid what I was quoted, and never charged for something that was refused.
7. Asking and planning change nothing: not my marks, my money, or the luck that's to come. The same
   seed and moves give the same years, however many cuts I call off, or outlooks and cruises I ask for.
8. If I fell the marked trees and then only end years, each goes exactly as the outlook said, until a
   tree blows down, a hollow is dug or the game ends.
9. If I start with no marks, and only ever mark a tree that a fresh cruise shows as `+` or `-`, the
   cut isolates no den.
10. A sale is all or nothing. Either no tree is felled, or every tree that I named is felled and paid
    for, leaving just the wood, the books and the luck to come that `mark`, `cut` and `yes` would have.

## Other rules that a player would notice
README.md and the game's `rules` command give the rest.

### Commands
- Any line but `yes` or `y` calls off a question. The marks stay, and a command is still obeyed.
- A year can't end while trees are marked.
- In a command with several plots, one that's refused doesn't stop the rest, but a misspelt one does.
- A sale is stopped by the first of these that fits: a missing or misspelt plot, trees that are still
  marked, plots that `mark` would refuse, and dens that it would isolate. A plot that's named twice is
  refused once.
- In the cut's question, an isolated den has one line, however long, which gives any round trip that
  it loses and then any peril. It's left out of the families that "would have less within reach".
- The risk of windfall that `look` gives is for the end of this year, when the trees have grown.
- Nothing is saved, and the game stops at `quit` or the end of the input.

### Planning
- An outlook stops after year 20, or the year that the last family goes, and never for lack of money.
  Its forecast without the cut stops on its own.
- The years of `outlook N` are written in digits alone, so `05` is 5, and `+5` is refused.
- Spare willows are counted after the escapes. A family is short of the willows that it lacks once the
  older families have taken theirs.
- A cruise shows `!` even if a den's line would change to milder words, but not if the question would
  only lose a line.
- A cruise doesn't vouch for two trees marked at once, or for my marks once I hang a box, plant or
  unmark.
- A safe seedling that pays $0 is listed among the best safe trees, if there's room.

### The wood and its families
- Only the height of the launch matters. A squirrel can land on a sapling, but can't leave it.
- An empty den goes with its tree, whether that's felled or blown down.
- A year ends in this order: growth, windfall, new hollows, escapes, litters, and kits settling.
- An escaping family or a kit takes the nearest empty den with food that it can reach, even one way.
  The older families escape first.
- A family that stays stranded from food doesn't try to breed, so the survey leaves out its mates.
  That year doesn't count toward the four without a litter.

### Blame
- Blame for lost food looks only at the den where the family began the year, so the wind isn't blamed
  for taking a refuge.
- For a missing mate, windfall is blamed if the family would have had one after the escapes with no
  tree blown down this year. Otherwise cutting is, if it would have with none blown down or felled
  this year. Otherwise nothing is. A mate that it would only have gained this year counts. In those
  supposed years:
  - A felled tree returns as it began the year, den included, replaces any seedling on its plot, and
    grows. My other seedlings and boxes stay, even a box that's near a den that returns.
  - This year's new hollows count only where no other den would be under 30 m away.
  - A round trip to another family is a mate, even if both would have been stranded from food.
