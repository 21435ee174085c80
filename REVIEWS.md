# Reviews

## 2027-01-08, after `sell` was added
In the inputs below, `;` ends a line, and woodlot N is `tmp/main --seed N`.

### What was tried
- 2,000 random games (24,250 years) of the built program, against a model written for this review:
  cut questions, sales, purchases, books, maps, surveys, outlooks, cruises and endings. They agreed.
  Blame for a lost mate was also judged by replaying each year without its cuts.
- A search of 700 woodlots for cuts that harm families that are already stranded, which found the bug.
- 150 games played both with `sell` and with `mark`, `cut` and `yes`, which had the same surveys and
  maps. `look`, `reach`, `route` and `dens` agreed with the model there.
- Repeated and refused plots, a sale during either question, CRLF, tabs, control characters, huge
  numbers, lines of millions of plots, the limits of `--seed`, and the game piped into itself.

### Bug: the survey doesn't blame a cut that leaves an escaping family with no mate
**Input**, on woodlot 675:

    mark f2 d4; cut; yes; next; box j1; box g2; mark g5; cut; yes; next

Pip and Fern begin year 2 stranded from food, and are each other's mates. Before G5 is marked,
`outlook 1` has both escape to the boxes and have litters. The cut's question says that Fern "would
starve this year", and that G2 would have "no round trip to a mate". The year is calm.

**Right answer:** `G2 Pip  no litter: STRANDED from all mates by cutting.` SPEC.md has the survey show
any family stranded by cutting, and rule 5 has it blame truthfully. NOTES.md only leaves out the blame
for such an escape if "nothing this year is to blame", and here this year's cut alone is.

**What it did:** it neither calls Pip stranded from mates nor mentions cutting.

      A1 Pip       stranded since last year, but escaped to G2.
      A5 Fern      stranded for a second year, and STARVED.
      G2 Pip       no litter: no round trip to a mate. They can wait 3 more years.

Another case is `mark k2 k3; cut; yes; next; box h1; mark d3; cut; yes; next` on woodlot 17, where
the cut takes the mates that Pip would have had at the refuge. Without `mark d3; cut; yes`, D4 blows
down with the same effect, and the survey does say "STRANDED from all mates by windfall".

It's minor, since only the words are wrong, and rare: none of the random games had it, but the search
set it up on over 100 woodlots.

### For the owner to decide
1. **A sale can make a family die out that very year, with no warning.** On woodlot 1377:

       sell k7 b7 g4; plant willow g4; next; sell b4; plant spruce m5; box j6; next
       sell b9; plant aspen m7; box j9; next; sell e5; next

   With E5 standing, `outlook 1` has Juno breed. The sale prints just its quote and pay, and Juno then
   dies out for want of a mate, who'd have been in reach once the trees grew. `cut` says only "No den
   would be isolated." Starving is warned of, and dying out isn't. In the random games, 93 sales
   would do that in a calm year. Should a sale stop, and the question warn, for that too?
2. **A cruise can recommend that same tree.** Just before that sale, it lists E5 among the "Best safe
   trees". It compares only two five-year totals, in which other families and kits make up for Juno.
   Should a tree that costs a family get `-`?
3. **A sale says nothing of lost litters.** On woodlot 7, `sell j3 k3` costs Juno this year's litter.
   The ticket asks for that silence.
4. **A stranded family can lose its future mates unwarned.** In the case on woodlot 17 above, the
   question for D3 says "No den would be isolated." and doesn't mention Pip or H1, since mates are
   judged in the wood as it stands.
5. **Who's to blame when a cut takes a family's food, and the wind takes its refuge?** On woodlot 826,
   type `mark i5 l6 m6 i7 i8 i9; cut; yes; sell f8 a6 e5; box d9; next`. Pip would have escaped to D9,
   but its willow blows down, and the survey says "STRANDED by cutting". That's as README.md says.
   NOTES.md blames windfall if the family would have had its round trip "in the den that it would then
   have had", which the game only does for mates.
6. **`sell` refuses to isolate a den,** though its ticket gives the yes at once. That's the open
   question in NOTES.md. It worked as README.md says, and nothing was lost by it.

## 2027-01-08, a second look
Inputs are written as above. The code is the same, so the findings above still stand.

### What was tried
- All 100,000 woodlots that a random start can give. Each opened in under a third of a second, with
  four families that have round trips to each other and to six willows or more.
- 500 games played to their ends (9,271 years), with all four endings, 95 wins, and 120 games that
  used up the twenty family names. Endings, final totals, names, and the warning before each of 6,321
  deaths were right. Replays with plans, views and called-off cuts added had the same surveys and maps.
- Searches for blame that's wrongly given, where the first review searched for blame that's left out,
  and for harm from selling before a box is hung: about 7,500 woodlots, and 19,000 for the bug below.
- The given cases. Those in ticket.jsonl and turns.jsonl match, and those in examples.jsonl lack only
  the help's line for `sell`.
- A box on a marked tree, a route from a seedling, a question asked twice, long non-ASCII words, a
  last line with no newline, a folder or a closed file as input, and a full disk as output.

### Bug: the survey blames windfall for a mate that was lost by cutting
**Input**, on woodlot 9691:

    mark d9 g5 k4; cut; yes; box i9; next

The cut takes the food of Pip and Fern, who are then each other's only mates. Before `next`,
`outlook 1` already has Pip escape to the box, leave Fern stranded, and have "no mate". The wind then
takes the box, and Pip escapes to a new hollow at H7 instead.

**Right answer:** `H7 Pip  no litter: STRANDED from all mates by cutting.` Rule 5 has the survey blame
truthfully, and NOTES.md blames windfall only if the family "would have had its round trip without
this year's wind". Pip wouldn't have. With no wind there's still just one refuge for the two families,
since H7 is 23 m from the box, and no hollow is dug less than 30 m from a standing den. (With `box i7`,
which stays up, H7 isn't dug.) With no box at all, the same trees fall, the same hollow is dug, every
family ends up in the same den, and the survey does say "by cutting".

**What it did:**

    Wood:     A year of gales. Blown down: A7 E3 H3 I9 J9.
              The empty den at I9 fell with its tree.
              Woodpeckers have left a new hollow at H7.
    ...
      L7 Pip       stranded by cutting, but escaped to H7.
    ...
      H7 Pip       no litter: STRANDED from all mates by windfall. They can wait 3
                   more years.

Another case is `mark a2 b2 g3 g4 h8 i7; cut; yes; box f9; next` on woodlot 18904.

It's minor, since only the words are wrong, and very rare: the search set up such a cut on 808
woodlots, and had the luck for it on 4.

### For the owner to decide
These are numbered on from the first review's.

7. **Selling a "safe" tree to pay for a box can starve the family that the box is for.** This matters
   more to a player than the bug does. On woodlot 167, `mark j7 k5; cut; yes; next` leaves Juno
   stranded and you with $1, so you have to sell before you can hang a box. `cruise` lists C7, F5 and
   M6 first among the "Best safe trees".
   - With `sell c7; box b8; sell f5; next`, Juno escapes and has a litter. Once that box is up,
     `sell m6` is stopped, because Juno "would starve this year".
   - With `sell m6; box b8; sell c7; next`, nothing is stopped or warned of, and Juno starves. M6 was
     Juno's only way to a place for a box with food. `cut` says "No den would be isolated.", and `box`
     doesn't say that Juno can't get there.

   That's as NOTES.md says, since with no box yet Juno would have starved anyway. But SPEC.md has the
   game name every den that a cut would isolate. With too little cash for a box, the search found such
   a sale on 157 woodlots, and on 29 it was among the best safe trees. Should a cut isolate a den if
   it takes a stranded family's last way to food, even one with no way back and no den there yet?
8. **A cut can be blamed for a mate that would have been lost anyway.** On woodlot 73:

       mark i8 j8 k8; cut; yes; next; box i9; mark n6; cut; yes; next

   Pip escapes, Moss starves, no tree blows down, and Pip is "STRANDED from all mates by cutting".
   Without `mark n6; cut; yes`, the same things happen, and Pip has just "no round trip to a mate".
   The cut did part their old dens, so NOTES.md allows it. It's the reverse of the first review's bug.
   Should cutting be blamed only if the year would have gone otherwise without it, as windfall is?
