# Open questions
- **How is food that spoils told from food that doesn't?** SPEC.md gives no shelf lives. Here an
  ingredient either keeps, or spoils when the week ends. No food goes off in the middle of a week.
- **How much do leftovers count against purchases?** SPEC.md doesn't say. A week's score is what it
  spends plus three times the value of what spoils, and the family can change the three.
- **What about an excluded ingredient that's in the pantry?** SPEC.md says both that it never
  appears and that every ingredient adds up. Here it's left out of the output and of the score.

# Rules that must always hold
1. Nothing that we've excluded turns up in a dinner, on a shopping list or among the leftovers.
2. We get one dinner each night, and never the same one twice in a week.
3. Every dinner can be cooked in the time that we have that night.
4. For every ingredient, our stock plus the whole packages that we buy equals what we use plus what's
   left, to the gram.
5. We never run short, in either half of the week, and never buy a package that we don't open.
6. The fast scores are exactly the plain version's.
7. If any week can be made from our recipes, we're shown one.
