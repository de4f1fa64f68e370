# Open questions
- **How is food that spoils told from food that doesn't?** SPEC.md gives no shelf lives. Here an
  ingredient either keeps, or spoils when the week ends. No food goes off in the middle of a week.
- **How much do leftovers count against purchases?** SPEC.md doesn't say. A week's score is what it
  spends plus three times the value of what spoils, and the family can change the three.
- **What about an excluded ingredient that's in the pantry?** SPEC.md says both that it never
  appears and that every ingredient adds up. Here it's left out of the output and of the score.
- **Should excluding "peanuts" also catch "peanut butter"?** Here names match whole, so a family
  with an allergy has to list every ingredient that holds it, and gets no warning if they miss one.
  The alternative is to let an ingredient say what it contains.
- **Does food that cost nothing count as waste?** Here waste is valued at the package's price, so
  nothing is done to use up a cabbage from the garden that's entered at 0. The alternative is to
  count grams too, or to let the family give it a value.

# Rules that must always hold
1. Nothing that we've excluded turns up in a dinner, on a shopping list or among the leftovers.
2. We get one dinner each night, and never the same one twice in a week.
3. Every dinner can be cooked in the time that we have that night.
4. For every ingredient, our stock plus the whole packages that we buy equals what we use plus what's
   left, to the gram.
5. We never run short, in either half of the week, and never buy a package that we don't open.
6. The fast scores are exactly the plain version's.
7. If any week can be made from our recipes, we're shown one.

# Other rules
- The first half gets the odd night, so a full week is four nights and then three.
- An ingredient has one package size. Everything is weighed, so eggs and milk are given in grams.
- Names match whole, in any case.
- A name that isn't under [ingredients] is an error, even in an exclusion, so a typo can't let an
  ingredient through. So is a night, an ingredient or a recipe that's listed twice, and a recipe
  with no ingredients.
- The file has to be UTF-8, and may begin with a byte-order mark.
- A line ends with LF or CR LF. If a comment has more text after another kind of line break, such as
  a lone CR, the file is refused, since that text may look like a line of its own.
- An ingredient that's on several lines of a recipe or of the pantry is added up.
- Stock is free to use. Stock that spoils counts as waste, even if no recipe could use it.
- Each ingredient's waste is valued at its package's price, and rounded up to a cent.
- The same dinners in another order are the same week, and are printed once. In each half, the
  quickest dinner goes on the tightest night.
- The same file and options always print the same weeks, on any number of cores.
- Asking for more than 32 weeks changes the search, so the best week may change too. Fewer weeks are
  printed than were asked for if no more were found.
- A weight is at most 1000 kg, and a price at most 1,000,000.00. If a week's score might pass
  2^52 cents, the plain version scores it, which is slower. If it might pass 2^63 cents, the kitchen
  is refused.
