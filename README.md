# Dinners That Finish the Package

A command that plans a week of dinners so that opened packages get used up. It makes a few thousand
menus for each half of the week, scores every pairing with SIMD, and prints the best weeks with a
shopping list for each half and what will remain.

    stet build -o tmp/dinners
    tmp/dinners demo/kitchen.txt
    tmp/dinners demo/kitchen.txt --weeks 1 --exclude bacon --waste-weight 10

`--help` lists the options. It exits with 1 if no week is possible, with 2 for a mistake in the
command or the file, and with 3 if its output couldn't be written. A closed pipe, as with `| head`,
ends it quietly.

## The kitchen file

Copy demo/kitchen.txt, or start from this. Sections can come in any order, and `#` begins a comment.

    [nights]                         # one to seven, in order, with the time that you have
    Monday: 20 min
    Tuesday: 45 min

    [ingredients]                    # the size and price of one package
    cream: 300 g for 2.40
    cabbage: 900 g for 1.80
    pasta: 1 kg for 1.50, keeps      # leftovers that keep aren't waste
    peanuts: 200 g for 0.50

    [pantry]                         # what you have already
    cabbage: 400 g

    [exclude]                        # recipes that use these are never chosen
    peanuts

    [recipe Cabbage soup: 40 min]    # amounts for the whole family
    cabbage: 400 g
    cream: 100 g

    [recipe Creamy pasta: 20 min]
    pasta: 400 g
    cream: 200 g

## How weeks are chosen

A week's score is what it spends, plus three times (`--waste-weight`) the value of what's left to
spoil. The first round pairs up to 4,000 random menus for each half (`--menus`). Each later round
(`--rounds`) changes a dinner in the halves of the best weeks so far, and pairs those. If each half
has fewer possible menus than `--menus`, every week is tried. Otherwise a better one may exist, and
another `--seed` may find it.

## Speed

Every pairing is scored exactly, 256 at a time. src/jars.stet explains how a score is added up with
no division, and src/plans.stet how menus that have dinners in common share that work.

| On four cores with AVX-512 | Time | Memory |
|-|-|-|
| The demo | 13 ms | 3 MB |
| 500 recipes and 250 ingredients, for the best 10 weeks | 24 ms | 6 MB |
| 5,000 recipes and 1,000 ingredients | 100 ms | 28 MB |

The second takes about half as long again with only AVX2, or if high prices or a high
`--waste-weight` need more than 16 bits for a lane. slow/timing.py times it.

## What's proved, and what's tested

The proofs start from the kitchen as it was read, and end before anything is printed. They cover the
runs that finish, so they don't rule out a panic or a search that never ends.

**Proved:**
- In a week's accounts, each ingredient's stock plus whole packages equals what the recipes use plus
  what's left, to the gram. Neither half runs short, and every package that's bought gets opened.
- A week is accepted if and only if it has one dinner for each night, none repeated, each within
  its night's time and none with an excluded ingredient. An accepted week neither uses nor buys a
  gram of an excluded ingredient.
- A week's spend is the price of the fewest packages that make up for the stock. Its waste is the
  value of the leftovers that spoil, rounded up to a cent for each ingredient, and not counting
  excluded ones. Its score is the spend plus the weight times the waste.
- The plain scorer and the vector scorer both give a pairing exactly that score. That covers the
  jars, the plans, lanes of 16, 32 and 64 bits, and the choice of a width that's wide enough.
- The vector scorer only passes over a pairing if its exact score is above the limit of the moment.
  A round never loses its best pairing that repeats no dinner and is within the round's limit.
- The search's first limit is no lower than any week's score.
- "No week is possible" is only said if that's true. If a week exists, at least one is found, unless
  the kitchen is refused for having no nights, or because that first limit is too large to add up.

**Checked on every run:** making menus and putting dinners on their nights isn't proved. So each
week has to be accepted as above before it's printed, and the score that it was ranked by has to
match the one from its accounts. Otherwise the program panics. Given that check, it's proved that
the weeks come out best first, and that no pairing that was scored, in any round, makes a better
week than the first.

**Only tested:**
- Which menus are tried, that the weeks after the first are the next best, that as many are printed
  as were asked for, how ties are broken, and that a week is printed only once. These are compared
  with a plain search, and small kitchens get the same best scores as trying every week.
- That the first limit is low enough for ordinary kitchens not to be refused, and the numbers that
  come with "no week is possible".
- Reading the file, the options, and matching the names of exclusions. The reader is compared with a
  plain one, and has to lose no line, whatever comments and line breaks are around it.
- Printing, including that an excluded ingredient isn't listed among the leftovers. test/audit.py
  shops and cooks each printed week with code of its own, and checks the amounts and totals.
- That nothing panics, on generated kitchens and at the limits, and that the number of cores makes
  no difference.

To read the claims, start with `best_weeks` in src/search.stet, `best_pairings` in src/pairings.stet
and `base_score` in src/scores.stet. The lemmas are in src/proofs/, and
`stet doc src/plans.stet --code` prints a file without its proofs.
