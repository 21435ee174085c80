# Notes

## Open questions about the spec
- **How far does a height "cover"?** Taken literally: one metre across for each metre of height, so
  a 20 m tree reaches 20 m. Real squirrels do about twice that.
- **What does it mean to "isolate" a den?** Taken widely: the den loses its last round trip to food,
  or its last round trip to another family, or its own tree. Empty dens are named too.
- **How does a game end?** The spec doesn't say. README.md gives the goal that was chosen.

## Rules that must always hold
1. A squirrel never glides further than the tree that it leaves is tall, and can always glide that
   far.
2. Food counts for a den only if a squirrel can get there and back, and so does a mate.
3. No tree is felled until I confirm the cut, and before that I'm told of every den that it would
   isolate, and of no others.
4. A taller tree never fetches less than a shorter one.
5. The survey names every stranded family, and blames cutting or windfall truthfully. No family
   vanishes without a warning in the survey before.
6. The books balance: I'm paid what I was quoted, and never charged for something that was refused.
