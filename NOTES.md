# Notes

## Open questions about the spec
None.

## Rules that must always hold
1. A squirrel never glides further than the tree that it leaves is tall, and can always glide that
   far.
2. Food counts for a den only if a squirrel can get there and back, and so does a mate.
3. No tree is felled until I confirm the cut, and before that I'm told of every den that it would
   isolate, and of no others.
4. A taller tree never fetches less than a shorter one.
5. The survey names every stranded family, and blames cutting or windfall truthfully, for lost food
   and for a missing mate. No family starves or dies out unless the survey before warned of that very
   end.
6. The books balance: I'm paid what I was quoted, and never charged for something that was refused.
7. If I confirm a cut and end the year at once, and no tree blows down and no hollow is dug, then
   every family that starves either was named with "would starve this year" or would have starved
   without the cut. And every family that was named in that way does starve.
8. Asking and planning change nothing: not my marks, my money, or the luck that's to come. The same
   seed and moves give the same years, however many cuts I call off, or outlooks and cruises I ask for.
9. If I fell the marked trees and then only end years, each goes exactly as the outlook said, until a
   tree blows down, a hollow is dug or the game ends.
10. If I start with no marks, and only ever mark a tree that a fresh cruise shows as `+` or `-`, the
    cut isolates no den.
11. A sale leaves the game just as marking those trees, `cut` and `yes` would have: the same wood, the
    same books, and the same luck to come.
12. A sale is all or nothing. Either every tree that I named is felled and paid for, or none is.
13. No cut leaves a family stranded or starving, and takes its last box site, without naming its den.
14. If I cut and end the year at once, with no windfall or new hollow, "would die out this year" named
    exactly the families that die out and would otherwise have lived.

## Other rules that a player would notice
The game's `rules` command gives the prices, the growth rates and the needs of a litter.
- A metre of height covers a metre of distance, so a 20 m tree reaches 20 m.
- A cut isolates a den, lived in or not, if it takes the den's tree, or its last round trip to food or
  to another family. That's about the wood as it stands, without the coming growth or wind. So losing
  only a future mate isolates no den, unless the family would die out this year.
- A cut also isolates a family's present den if it brings one of these perils. Each is judged as if
  the year ended at once: the trees grow, none blows down, no hollow is dug, and families escape as
  usual, the older ones first.
  - "would starve this year": it would starve with the cut, and wouldn't without it.
  - "would die out this year": it would die out with the cut, for want of a mate or of willows, and
    would neither die out nor starve without it.
  - "could no longer escape to a new box": it doesn't get "would starve this year", already lacks a
    round trip to food, would be stranded or starve with the cut, and has a box site only without it.
    README.md says what a box site is.
- An isolated den has one line, however long, which gives any round trip that it loses and then any
  peril. It's left out of the families that "would have less within reach".
- A sale is stopped by the first of these that fits: a missing or misspelt plot, trees that are still
  marked, plots that `mark` would refuse, and dens that it would isolate. It then changes nothing, not
  even the marks. A plot that's named twice is sold or refused once.
- An outlook supposes that the marked trees are felled now, and that I then do nothing. It stops
  after year 20, or the year that the last family goes, and never for lack of money. Its forecast
  without the cut stops on its own.
- The years of `outlook N` are written in digits alone, so `05` is 5, and `+5` is refused.
- A willow is spare if it's food for some family after the escapes, and no litter takes it. A family
  is short of the willows that it lacks once the older families have taken theirs.
- A cruise shows `!` if the cut's question would gain or reword a line for an isolated den, even to
  milder words, but not if it would only lose one. It shows `-` if the next five years would have
  fewer litters, or fewer thriving at their end, even if there'd be more of the other.
- A cruise judges one more mark in the wood as it is. It doesn't vouch for two trees marked at once,
  or for my marks once I hang a box, plant or unmark. The cut's question still names every den.
- A safe seedling that pays $0 is listed among the best safe trees, if there's room.
- The goal is $700 a year for 20 years, and 7 thriving families.
- A year ends in this order: growth, windfall, new hollows, escapes, litters, and kits settling.
- A family that stays stranded from food doesn't try to breed, so the survey leaves out its mates.
- The risk of windfall that `look` gives is for the end of this year, when the trees have grown.
- Blame for lost food looks only at the den where the family began the year. Windfall is blamed if
  that den had food until the wind came, and otherwise cutting, if it had food when the year began.
  So the wind isn't blamed for taking a refuge.
- For a missing mate, windfall is blamed if the family would have had one after the escapes with no
  tree blown down this year. Otherwise cutting is, if it would have with none blown down or felled
  this year. Otherwise nothing is. A mate that it would only have gained this year counts. In those
  supposed years:
  - A felled tree returns as it began the year, den included, replaces any seedling on its plot, and
    grows. My other seedlings and boxes stay, even a box that's near a den that returns.
  - This year's new hollows count only where no other den would be under 30 m away.
  - A round trip to another family is a mate, even if both would have been stranded from food.
- Only the height of the launch matters. A squirrel can land on a sapling, but can't leave it.
- A family's tree can't be felled, and the wind spares it. An empty den goes with its tree.
- An escaping family or a kit takes the nearest empty den with food that it can reach, even one way.
- A year spent stranded from food doesn't count toward the four years without a litter.
- Any line but `yes` or `y` calls off a question. The marks stay, and a command is still obeyed.
- A year can't end while trees are marked. Ending one without enough to live on takes a yes.
- In a command with several plots, one that's refused doesn't stop the rest, but a misspelt one does.
  In `sell`, either stops them all.
- The same seed and the same moves give the same game. Nothing is saved, and the game stops at
  `quit` or the end of the input.
