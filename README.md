# Dinners That Finish the Package

Half a tub of cream and most of a cabbage get thrown out every week in a busy household. This command
plans a week of dinners that use up the packages that they open. You tell it your recipes, what the
shop sells, what's in your pantry and how long you have to cook each night. It prints the best weeks
that it finds, each with its shopping lists and what will be left over.

## Plan a week

You describe your kitchen in a text file. This one, demo/small.txt, has three nights to plan.

```text
[nights]                         # the time that you have to cook
Monday: 20 min
Tuesday: 45 min
Wednesday: 30 min

[ingredients]                    # the size and price of one package
cream: 300 g for 2.40, lasts 1 day
cabbage: 900 g for 1.80
bacon: 200 g for 2.00
spinach: 250 g for 1.50
pasta: 1 kg for 1.50, keeps
peanuts: 200 g for 0.50

[pantry]                         # what you have already
spinach: 150 g, use by Monday

[exclude]                        # what must never be served
peanuts

[recipe Creamy pasta: 20 min]    # amounts for the whole family
pasta: 400 g
cream: 200 g
spinach: 100 g

[recipe Cabbage soup: 40 min]
cabbage: 450 g
cream: 100 g

[recipe Bacon and cabbage: 25 min]
cabbage: 450 g
bacon: 150 g

[recipe Carbonara: 20 min]
pasta: 400 g
bacon: 100 g
cream: 100 g

[recipe Peanut noodles: 10 min]
pasta: 400 g
peanuts: 100 g
```

From the top of this project, build the program and ask for the best week.

    stet build -o tmp/dinners
    tmp/dinners demo/small.txt --weeks 1

It prints this plan.

```text
Pairings scored: 15. A score is spend + 3 x waste, and lower is better.

== Choice 1: spend 7.70, waste 0.80, score 10.10 ==

Dinners
  Monday     Creamy pasta       20 of 20 min
  Tuesday    Cabbage soup       40 of 45 min
  Wednesday  Bacon and cabbage  25 of 30 min

Buy before Monday: 5.70
  cream     1 x 300 g  2.40
  cabbage   1 x 900 g  1.80
  pasta    1 x 1000 g  1.50

Buy before Wednesday: 2.00
  bacon  1 x 200 g  2.00

Throw out
  after Monday  spinach  50 g

What will remain, in grams
           stock  bought  used  thrown  left
  bacon        0     200   150       0    50  spoils, worth 0.50
  spinach    150       0   100      50     0  spoils, worth 0.30
  pasta        0    1000   400       0   600  keeps
  cream        0     300   300       0     0  finished
  cabbage      0     900   900       0     0  finished
```

### How to read the plan

- **The score** says how good a week is, and lower is better. It's what you spend, plus three times
  the *waste*, which is the value of the food that's thrown out or left to spoil. Here that's
  7.70 + 3 x 0.80 = 10.10.
- **Pairings scored** says how much was tried. A *pairing* is a menu for the first half of the week
  with a menu for the second half.
- **Dinners** gives each night's recipe, with the minutes that it takes and the minutes that you
  have. The pasta and the soup finish one tub of cream, and the last two dinners finish the cabbage.
- **Buy before** is the shopping list for each half of the week, in whole packages. There's no spinach
  on it, since the pantry has enough.
- **Throw out** lists any food that goes off during the week.
- **What will remain** accounts for each gram. The stock and what's bought add up to what's used,
  thrown out and left. The bacon and the spinach make up the 0.80 of waste. The pasta keeps, so it
  isn't waste.

To plan your own week, copy that file and change it. Or start from demo/kitchen.txt, which has seven
nights and thirty recipes.

### Options

| Option | What it does |
|-|-|
| `--weeks 5` | It prints the five best weeks that it finds, in place of three. |
| `--exclude bacon` | It excludes one more ingredient for this run. You can repeat it. |
| `--out Wednesday` | It plans no dinner for that night. You can repeat it. |
| `--waste-weight 10` | It counts waste ten times in a score, in place of three. |

`--help` lists them all. The program exits with 1 if no week is possible, with 2 for a mistake in the
command or the file, and with 3 if a plan or the help couldn't be written. A closed pipe, as with
`| head`, ends it quietly.

## The kitchen file

List one to seven nights, in order. Sections can come in any order, and `#` begins a comment. Times
are in whole minutes, so an hour and a half is `90 min`.

**Commenting out just a heading gives its lines to the section above.** A recipe's lines then join the
recipe before it, or if that section is the pantry, they count as stock and aren't bought. To set a
recipe aside, comment out all of its lines.

### Allergies

A recipe that uses an ingredient under [exclude] is never chosen.

**Names match whole, so excluding peanuts doesn't exclude peanut butter.** A family with an allergy
must list each ingredient that holds it.

**Names that look alike can be different foods,** as with a Cyrillic `а` for a Latin `a`, and excluding
one doesn't exclude the other. Only [some look-alikes](#names-that-look-alike) are refused.

### Nights out

Write `Wednesday: out` in place of that night's time, or pass `--out Wednesday` for one run. The
option matches the name in any case, and can be repeated. Either way, the night keeps its place in
the plan and gets no dinner, and the halves are made from the nights on which you cook.

**Food still ages on a night out,** as it wouldn't if you deleted the line. Cream that's opened on
Tuesday and lasts 1 day is thrown out after Wednesday, whether or not you're home.

### Food that goes off

- An ingredient that ends with `, keeps` is still good next week, so its leftovers aren't waste.
- An ingredient may end with `, lasts 2 days` (or `day`; 0 to 365) in place of `, keeps`. A package
  that's opened on Monday is then good through Wednesday, its last night. Sealed packages don't age.
  With neither phrase, it's good all week, and what's left then spoils.
- **Leftover food counts as waste however long it `lasts`,** even if it's still sealed. So eggs that
  last 21 days count against a week that leaves some.
- Each listed night counts as the day after the one before, whatever its name. If you list Monday and
  then Thursday, food is only one day older on Thursday.
- On each pantry line, whole packages are sealed, and the rest counts as opened on the first night.
- A pantry line may end with `, use by Tuesday`, naming a listed night in any case. That's the last
  night for that line's food, unless opening it gives an earlier one. Food that keeps can't have one.
- Food that's priced at 0 is never waste. To have food from the garden used up, give it its shop price
  and put it in the pantry.

## How weeks are chosen

Food that's thrown out may have to be bought again, so the order of the dinners matters. Each week is
scored and printed in its best order, which may move dinners from one half to the other.

The first round pairs up to 4,000 random menus for each half (`--menus`). Each later round
(`--rounds`) changes a dinner in the halves of the best weeks so far, and pairs those. If each half
has fewer possible menus than `--menus`, every week is tried. **Otherwise a better one may exist,** and
another `--seed` may find it.

A run usually takes well under a second. **With hundreds of recipes and a pantry full of dated food,
it can take over five seconds,** as [Slow kitchens](#slow-kitchens) explains.

## What's proved, and what's tested

A rule that's proved holds for every kitchen. One that's only tested has held for the kitchens that
were tried. The proofs have three limits:
- They start after the file and the options have been read, and end before anything is printed.
- They cover the runs that finish, so they don't rule out a crash or a very long search.
- They treat each ingredient as a queue: the stock, soonest last night first, and then each package
  as it's bought. That this is the same as giving every package its own date is only tested. What's
  thrown out depends on it, and so do the shopping, the scores and the best order.

**Proved:**
- For each ingredient, stock plus whole packages equals what's used plus what's thrown out plus
  what's left, to the gram.
- Neither half of the week runs short, and a dinner opens every package that's bought.
- No dinner uses food after its last night, and nothing is thrown out sooner. Nights out count as
  days.
- A week's spend is the price of the fewest packages that it needs. Its waste is the value of what's
  thrown out or left to spoil, rounded up to a cent for each ingredient, and leaves out excluded
  stock. Its score is the spend plus the waste weight times the waste.
- No other order of a printed week's dinners that fits the nights would score less.
- The fast (SIMD) scorer and the plain one give a pairing exactly the same *base score*, which is
  what it would score if nothing were thrown out. The fast one only skips pairings that score too
  much to be kept.
- A week is only ruled out for what it has to buy again if each order that fits the nights would
  score too much to be kept.
- "No week is possible" is only said if that's true. If a week exists, at least one is found, unless
  the kitchen is refused for having no night to cook on, or prices and weights too large to add up.

**Checked on every run:** making menus isn't proved, so each week is checked before it's printed.
The checks are proved right, and if one fails the program crashes and prints no plan.
- There's one dinner on each night that you're home, none on a night out, and none twice.
- Each dinner fits its night's time.
- No excluded ingredient is used or bought.
- The week was ranked by its true score. Given that, it's proved that the weeks come out best first,
  and that no pairing that was tried beats the first week, in any order. A week that wasn't tried
  may be better.

**Only tested:**
- Reading the file and the options is only tested, including which ingredient an exclusion names. The
  reader is compared with a plain one, and has to lose no line, whatever comments and line breaks are
  around it.
- `--out` prints the same plans as `out` in the file. test/mixed.py tries that for every choice of one
  to six nights out of seven.
- The queue described above is compared with two models that keep a date for each package or lot,
  src/plain_fridge.tests and test/audit.py.
- The search is compared with a plain one, and small kitchens get the same best scores as trying every
  week. That tests which menus are tried, that the weeks after the first are the next best, that as
  many are printed as were asked for, how ties are broken, and that a week is printed only once.
- Ordinary prices and weights aren't refused as too large, and the numbers that come with "no week is
  possible" are right.
- The first half gets the odd dinner, and the right night heads each shopping list.
- Printing is only tested, including that an excluded ingredient isn't listed among the leftovers.
  test/audit.py shops and cooks each printed week with code of its own, checks the amounts, the totals
  and what's thrown out, and tries every other order.
- Nothing crashes on generated kitchens or at the limits, and the number of cores makes no difference.
- How long a run takes is only measured.

## Fine points of the file

NOTES.md has the rules that this page leaves out.

### Names that look alike

Two names under [ingredients] are refused if they differ only in case, in spaces of any kind, or in
the invisible marks U+00AD, U+200B to U+200D, U+2060 and U+FEFF. Names that look alike in other ways
are different foods. A recipe, a pantry line or an exclusion has to space a name just as the list does.

### Colons and times

So that `1:30 min` is never taken for 30 min, a line is refused unless both of these hold:
- A night's line has just one colon. In a recipe's heading, only the last colon has a digit after it,
  spaces aside.
- In neither does a colon stand directly between two digits.

So `[recipe Curry: Thai style: 30 min]` and `[recipe Soup 2: 30 min]` are fine.

## How the scorer works, and how fast

The scorer uses SIMD, the processor's vector instructions, to give every pairing its base score, 256
at a time. No order of the dinners can beat that score. src/jars.stet explains how it's added up with
no division, and src/plans.stet how menus that have dinners in common share that work. If the base
score is low enough for the pairing to be among the best, src/orders.stet finds its best order and its
full score.

| On four cores with AVX-512 | With no lives | With ordinary fridge lives | Memory |
|-|-|-|-|
| The demo | 13 ms | 30 ms | 3 MB |
| 500 recipes and 250 ingredients, for the best 10 weeks | 24 ms | 70 ms | 7 MB |
| 5,000 recipes and 1,000 ingredients | 100 ms | 260 ms | 29 MB |

With no lives, the second takes about half as long again with only AVX2, or if high prices or a high
`--waste-weight` need more than 16 bits for a lane. slow/timing.py times it.

### Slow kitchens

A run is slower if even the best weeks have to replace food, since the base score then rules out fewer
pairings. So before any order is tried, src/floors.stet works out what a week has to buy again in
every order, because of dated stock or a short-lived food that's in most recipes.

| With the demo's recipes, and other amounts, dates and nights out | Recipes | Longest seen |
|-|-|-|
| Nearly every recipe takes some of a food that has a date or a short life | 60 | 1 s |
| The same | 480 | 2 s |
| Five foods have several packages to use by a date | 480 | 2 s |
| Up to twelve foods do | 480 | 4 s |
| **Five foods do, and each has two different dates** | 480 | **6 s** |
| **All 23 foods that spoil do** | 480 | **9 s** |

The last two kinds can take over five seconds. So might a kitchen whose costly foods are left out of
that reckoning. It takes at most 32 foods, and none that's in under one recipe in a hundred, or whose
package adds over 167,772.16 to a score. test/waits.py times the first and third kinds.

## Working on the code

A change has to pass these two commands.

    stet prove --thorough
    stet test --thorough --scripts

Without `--thorough`, the scripts get a draft build that's too slow for test/waits.py.

To read the claims, start with `best_weeks` in src/search.stet, `best_pairings` in src/pairings.stet,
`Truth` in src/truth.stet, `week_score` in src/scores.stet, `exact_gone` in src/fridge.stet and
`nights_are_served` in src/weeks.stet. Most lemmas are in src/proofs/, and
`stet doc src/plans.stet --code` prints a file without its proofs.

Each module's tests are beside it, and src/end_to_end/ runs the whole command on a simulated machine.
The scripts in test/ run the built program, and those in slow/ are run by hand. The spec functions,
the plain scorer, the src/plain_*.tests models and test/audit.py repeat the program's work on purpose,
so keep them apart from the code that they check.
