# Rules that must always hold
1. Nothing that we've excluded turns up in a dinner, on a shopping list or among the leftovers, even
   under a second name that differs only in its spaces or in the invisible marks that README.md lists.
2. We get one dinner on each night that we're home, none on a night out, and never the same one
   twice in a week.
3. Every dinner can be cooked in the time that we have that night, as we wrote both times.
4. For every ingredient, our stock plus the whole packages that we buy equals what we use plus what's
   thrown out plus what's left, to the gram.
5. We never run short, in either half of the week, and never buy a package that we don't open.
6. The fast scores are exactly the plain version's.
7. If any week can be made from our recipes, we're shown one.
8. No dinner uses food after its last night.
9. No other order of a printed week's dinners that fits our nights would score less.
10. `--out Wednesday` prints the same plans as writing `Wednesday: out` in the file.

# Other rules
- The halves are made from the nights on which we cook, and the first half gets the odd dinner. So a
  full week is four dinners and then three. Menus, pairings and the nights in "no week is possible"
  are counted as for a file with only those nights.
- Each shopping list is headed by the first night of its half on which we cook. A week with one
  dinner has one list.
- A night out is still a listed night: it counts toward the seven, a `use by` may name it, and food
  may be thrown out after it. It's the week's first or final night if it's listed first or last.
- `--out` changes nothing for a night that's already out. It's refused for a night that isn't
  listed, and so is a week in which we're out every night.
- An ingredient has one package size. Everything is weighed, so eggs and milk are given in grams.
- Names match in any case, but `keeps`, `lasts`, `use by` and `out` are written in lower case.
- A name that isn't under [ingredients] is an error, even in an exclusion, so a typo can't let an
  ingredient through. So is a night, an ingredient or a recipe that's listed twice, and a recipe
  with no ingredients.
- In the rule for colons and times, a digit is one of any script, and a space is one of any kind. A
  colon in a comment doesn't count.
- The file has to be UTF-8, and may begin with a byte-order mark.
- A line ends with LF or CR LF. If a comment has more text after another kind of line break, such as
  a lone CR, the file is refused, since that text may look like a line of its own.
- An ingredient that's on several lines of a recipe or of the pantry is added up. But each pantry
  line has its own date and its own opened part, so two half packages never make a sealed one.
- A dinner first uses the food whose last night comes soonest, and on a tie what's open. Food with
  no last night comes after that. A package is bought only when nothing good remains, and is listed
  for the half in which it's opened.
- Food is thrown out after its last night. What remains after the week's final night is left, and
  not thrown out, even if that was its last night.
- Stock is free to use. Stock that spoils or is thrown out counts as waste, even if no recipe could
  use it. Excluded stock stays out of the output and the score, whatever its date.
- An ingredient's waste is its thrown and spoiled grams together, valued at its package's price and
  rounded up to a cent once. Food that's priced at 0 is worth nothing, but is still listed.
- Only a week that throws something out has a `Throw out` table and a `thrown` column. An
  ingredient with anything thrown out is listed among those that spoil, with its whole waste.
- The same dinners in another order are the same week, and are printed once. In each half, the
  quickest dinner goes on the tightest night, unless another order scores less.
- The same file and options always print the same weeks, on any number of cores.
- Asking for more than 32 weeks changes the search, so the best week may change too. Fewer weeks are
  printed than were asked for if no more were found.
- A weight is at most 1000 kg, and a price at most 1,000,000.00. If a week's score might pass
  2^52 cents, the plain version scores it, which is slower. If it might pass 2^63 cents, the kitchen
  is refused.
