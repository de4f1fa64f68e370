# Rules that must always hold
1. Nothing that we've excluded turns up in a dinner, on a shopping list or among the leftovers, even
   under a second name that differs only in its spaces or in the invisible marks that README.md lists.
2. We get one dinner on each night that we're home, none on a night out, and never the same one
   twice in a week.
3. Every dinner can be cooked in the time that we have that night, as we wrote both times.
4. For every ingredient, our stock plus the whole packages that we buy equals what we use plus what's
   thrown out plus what's left, to the gram.
5. We never run short, in either half of the week, and never buy a package that we don't open.
6. The fast scores are exactly the plain version's.
7. If any week can be made from our recipes, we're shown one.
8. No dinner uses food after its last night.
9. No other order of a printed week's dinners that fits our nights would score less.
10. `--out Wednesday` prints the same plans as writing `Wednesday: out` in the file.

# Other rules
- **Halves and nights out.** A full week is four dinners and then three, and a week with one dinner has
  one shopping list. Each list is headed by the first night of its half on which we cook. A night out
  isn't counted in the menus, the pairings or the nights of "no week is possible". Otherwise it's a
  night like any other: it counts toward the seven, it can be the week's first or final night, and a
  `use by` may name it.
- **`--out`** changes nothing for a night that's already out. It's refused for a night that isn't
  listed, and so is a week in which we're out every night.
- **Names** match in any case, but `keeps`, `lasts`, `use by` and `out` are written in lower case. A
  food that isn't under [ingredients] is refused, even in an exclusion, so a typo can't let it
  through. So is a night or a recipe that's listed twice, and a recipe with no ingredients.
- **Amounts.** Everything is weighed, even eggs and milk, and an ingredient has one package size. One
  that's on several lines of a recipe or of the pantry is added up, but two half packages never make a
  sealed one.
- **Colons.** In README.md's rule for times, a digit is one of any script, and a space is one of any
  kind. A colon in a comment doesn't count.
- **Text.** The file has to be UTF-8, and may begin with a byte-order mark. A line ends with LF or
  CR LF. If a comment has more text after another kind of line break, such as a lone CR, the file is
  refused, since that text may look like a line of its own.
- **What's used first.** A dinner first uses the food whose last night comes soonest, and on a tie
  what's open. Food with no last night comes after that. A package is bought only when nothing good
  remains, and is listed for the half in which it's opened.
- **Waste.** Food is thrown out after its last night, unless that's the week's final night, when it's
  left to spoil. An ingredient's waste is those two amounts together, valued at its package's price and
  rounded up to a cent once. Stock is free to use but counts as waste in the same way, even if no recipe
  could use it. Excluded stock stays out of the output and the score, whatever its date.
- **How waste is shown.** Only a week that throws something out has a `Throw out` table and a `thrown`
  column. An ingredient with anything thrown out is listed among those that spoil, with its whole waste.
  Food that's priced at 0 is listed like any other.
- **Which weeks are printed.** The same dinners in another order are the same week, and are printed
  once. In each half, the quickest dinner goes on the tightest night, unless another order scores less.
  The same file and options always print the same weeks, on any number of cores.
- **`--weeks`.** Asking for more than 32 changes the search, so the best week may change too. Fewer
  are printed than were asked for if no more were found.
- **Limits.** A weight is at most 1000 kg, and a price at most 1,000,000.00. If a week's score might
  pass 2^52 cents, the plain version scores it, which is slower. If it might pass 2^63 cents, the
  kitchen is refused.
