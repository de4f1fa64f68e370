# Dinners That Finish the Package

A command that plans a week of dinners so that opened packages get used up. It makes a few thousand
menus for each half of the week, scores every pairing with SIMD, and prints the best weeks with a
shopping list for each half and what will remain.

    stet build -o tmp/dinners
    tmp/dinners demo/kitchen.txt
    tmp/dinners demo/kitchen.txt --weeks 1 --exclude bacon --waste-weight 10

`--help` lists the options. It exits with 1 if no week is possible, with 2 for a mistake in the
command or the file, and with 3 if its output couldn't be written. A closed pipe, as with `| head`,
ends it quietly.

## The kitchen file

Copy demo/kitchen.txt, or start from this. Sections can come in any order, and `#` begins a comment.

    [nights]                         # one to seven, in order, with the time that you have
    Monday: 20 min
    Tuesday: 45 min

    [ingredients]                    # the size and price of one package
    cream: 300 g for 2.40
    cabbage: 900 g for 1.80
    pasta: 1 kg for 1.50, keeps      # leftovers that keep aren't waste
    peanuts: 200 g for 0.50

    [pantry]                         # what you have already
    cabbage: 400 g

    [exclude]                        # recipes that use these are never chosen
    peanuts

    [recipe Cabbage soup: 40 min]    # amounts for the whole family
    cabbage: 400 g
    cream: 100 g

    [recipe Creamy pasta: 20 min]
    pasta: 400 g
    cream: 200 g

## How weeks are chosen

A week's score is what it spends, plus three times (`--waste-weight`) the value of what's left to
spoil. The first round pairs up to 4,000 random menus for each half (`--menus`). Each later round
(`--rounds`) changes a dinner in the halves of the best weeks so far, and pairs those. If each half
has fewer possible menus than `--menus`, every week is tried. Otherwise a better one may exist, and
another `--seed` may find it.

## Speed

Every pairing is scored exactly, 256 at a time. src/jars.stet explains how a score is added up with
no division, and src/plans.stet how menus that have dinners in common share that work.

| On four cores with AVX-512 | Time | Memory |
|-|-|-|
| The demo | 13 ms | 3 MB |
| 500 recipes and 250 ingredients, for the best 10 weeks | 24 ms | 6 MB |
| 5,000 recipes and 1,000 ingredients | 100 ms | 28 MB |

The second takes about half as long again with only AVX2, or if high prices or a high
`--waste-weight` need more than 16 bits for a lane. slow/timing.py times it.

## What's proved, and what's tested

**Proved,** for the kitchen as it was read:
- In a week's accounts, each ingredient's stock plus whole packages equals what the recipes use plus
  what's left, to the gram. Neither half runs short, and every package that's bought gets opened.
- A week is accepted if and only if it has one dinner for each night, none repeated, each within
  its night's time and none with an excluded ingredient. An accepted week neither uses nor buys a
  gram of an excluded ingredient.

**Checked on every run:** the search isn't proved, so each week has to be accepted as above before
it's printed, and its score has to match the one from its accounts. Otherwise the program panics.

**Only tested:**
- Vector scores equal the plain version's, in lanes of each width, on generated kitchens and at the
  limits.
- The menus, the best weeks and their order are those of a plain search, and a file is read or
  refused as a plain reader does it. Both are kept in the tests.
- A week is found whenever one exists, and small kitchens get the same best scores as trying every
  week.
- Reading the file, matching the names of exclusions, adding up money and printing. test/audit.py
  shops and cooks each printed week with code of its own, and checks the amounts and totals.
