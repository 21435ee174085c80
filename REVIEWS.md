# Reviews

## 2027-01-08, after `sell` was added
In the inputs below, `;` ends a line, and woodlot N is `tmp/main --seed N`.

### What was tried
- 2,000 random games (24,250 years) of the built program, against a model written for this review:
  cut questions, sales, purchases, books, maps, surveys, outlooks, cruises and endings. They agreed.
  Blame for a lost mate was also judged by replaying each year without its cuts.
- A search of 700 woodlots for cuts that harm families that are already stranded, which found the bug.
- 150 games played both with `sell` and with `mark`, `cut` and `yes`, which had the same surveys and
  maps. `look`, `reach`, `route` and `dens` agreed with the model there.
- Repeated and refused plots, a sale during either question, CRLF, tabs, control characters, huge
  numbers, lines of millions of plots, the limits of `--seed`, and the game piped into itself.

### Bug: the survey doesn't blame a cut that leaves an escaping family with no mate
**Input**, on woodlot 675:

    mark f2 d4; cut; yes; next; box j1; box g2; mark g5; cut; yes; next

Pip and Fern begin year 2 stranded from food, and are each other's mates. Before G5 is marked,
`outlook 1` has both escape to the boxes and have litters. The cut's question says that Fern "would
starve this year", and that G2 would have "no round trip to a mate". The year is calm.

**Right answer:** `G2 Pip  no litter: STRANDED from all mates by cutting.` SPEC.md has the survey show
any family stranded by cutting, and rule 5 has it blame truthfully. NOTES.md only leaves out the blame
for such an escape if "nothing this year is to blame", and here this year's cut alone is.

**What it did:** it neither calls Pip stranded from mates nor mentions cutting.

      A1 Pip       stranded since last year, but escaped to G2.
      A5 Fern      stranded for a second year, and STARVED.
      G2 Pip       no litter: no round trip to a mate. They can wait 3 more years.

Another case is `mark k2 k3; cut; yes; next; box h1; mark d3; cut; yes; next` on woodlot 17, where
the cut takes the mates that Pip would have had at the refuge. Without `mark d3; cut; yes`, D4 blows
down with the same effect, and the survey does say "STRANDED from all mates by windfall".

It's minor, since only the words are wrong, and rare: none of the random games had it, but the search
set it up on over 100 woodlots.

### For the owner to decide
1. **A sale can make a family die out that very year, with no warning.** On woodlot 1377:

       sell k7 b7 g4; plant willow g4; next; sell b4; plant spruce m5; box j6; next
       sell b9; plant aspen m7; box j9; next; sell e5; next

   With E5 standing, `outlook 1` has Juno breed. The sale prints just its quote and pay, and Juno then
   dies out for want of a mate, who'd have been in reach once the trees grew. `cut` says only "No den
   would be isolated." Starving is warned of, and dying out isn't. In the random games, 93 sales
   would do that in a calm year. Should a sale stop, and the question warn, for that too?
2. **A cruise can recommend that same tree.** Just before that sale, it lists E5 among the "Best safe
   trees". It compares only two five-year totals, in which other families and kits make up for Juno.
   Should a tree that costs a family get `-`?
3. **A sale says nothing of lost litters.** On woodlot 7, `sell j3 k3` costs Juno this year's litter.
   The ticket asks for that silence.
4. **A stranded family can lose its future mates unwarned.** In the case on woodlot 17 above, the
   question for D3 says "No den would be isolated." and doesn't mention Pip or H1, since mates are
   judged in the wood as it stands.
5. **Who's to blame when a cut takes a family's food, and the wind takes its refuge?** On woodlot 826,
   type `mark i5 l6 m6 i7 i8 i9; cut; yes; sell f8 a6 e5; box d9; next`. Pip would have escaped to D9,
   but its willow blows down, and the survey says "STRANDED by cutting". That's as README.md says.
   NOTES.md blames windfall if the family would have had its round trip "in the den that it would then
   have had", which the game only does for mates.
6. **`sell` refuses to isolate a den,** though its ticket gives the yes at once. That's the open
   question in NOTES.md. It worked as README.md says, and nothing was lost by it.
