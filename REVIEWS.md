# Review of 2027-01-07, at 3db9bbd

One bug, which is about time. No wrong plan, lost line or panic was found.

## Bug: one `use by` date can turn 0.01 s into minutes

**Input.** The demo, with a little parmesan on every dinner, and some in the pantry until Saturday:

    sed '/^\[recipe/a parmesan: 20 g' demo/kitchen.txt > tmp/slow.txt
    printf '[ingredients]\nparmesan: 500 g for 12.00\n' >> tmp/slow.txt
    printf '[pantry]\nparmesan: 400 g, use by Saturday\n' >> tmp/slow.txt
    time tmp/dinners tmp/slow.txt

**The right answer** is the same plans in a second or so. Without the date, this file takes 0.01 s.
With it, every week just needs one more package for Sunday, so the three best weeks have the same
dinners and score 48.00 more. The ticket "Use opened food before it goes off" asks for the demo, and
500 recipes with lives, within a second. The worst that README.md warns of is 16 s, for 500 recipes.

**The program** printed nothing for 82 s, on four cores (310 s of CPU), with only 30 recipes and the
default options. The plans were then right. Variations:

| Change | Time |
|-|-|
| 60 recipes: the demo's again, renamed, with half as much more of everything | stopped after 200 s |
| A package costs 5.00 | 16 s |
| A package is 250 g for 2.50, and the pantry has one | 1.6 s |
| `use by Tuesday` | 3.9 s |
| `--out Wednesday` | 12 s |
| `--menus 300` | 12 s |
| The same parmesan in test/kitchens.py's 500 recipes, with fridge lives | 9.5 s |

## For the owner to decide

Each of these was seen, and could be what you want.

- **A night that isn't listed doesn't age food.** With only Monday and Friday listed, chicken that
  `lasts 1 day` is opened on Monday and served again on Friday, with no warning in the plan.
  README.md says so. With Tuesday to Thursday marked `out`, it's thrown out and bought again, so
  the answer to the open question in NOTES.md is the safer one.
- **A whole package in the pantry is taken to be sealed, and never ages without a `use by`.** Given
  `chicken: 1200 g` in 600 g packages that last 1 day, the second is served on Friday. There's no way
  to say that a package has been opened but is still full, except to give it a date.
- **A time with a colon is misread, and not refused.** `[recipe Roast: 1:30 min]` becomes a recipe
  called `Roast: 1` that takes 30 min, and is planned for a 30 min night. Likewise the line
  `Monday: 30 min, Tuesday: 30 min` is one night. The odd name in the plan is the only sign.
- **Commenting out just a recipe's heading gives its lines to the section above.** They join the
  recipe before it, or if that's the pantry they count as stock, and are left off the shopping list.
- **Food with a long life "spoils" when the week ends.** Of 900 g of cream in 300 g packages that
  `lasts 365 days`, the 800 g that's left counts as waste, though two packages are still sealed. The
  demo's eggs and carrots (21 days) are treated the same way, which steers the choice of weeks.
- **Names that only look alike are different.** If [ingredients] has both `peanuts` and a copy with
  a zero-width space, excluding the first lets the second through. And `--out SALI` is refused for
  the Turkish night `Salı`, though names are said to match in any case.

## What was tried

- 181,000 random kitchens, with nights out, lives, several dated pantry lines for one food, free
  food, the extreme weights and prices, and 1 to 4,000 menus. 132,000 had a plan, and up to four
  weeks of each went through test/audit.py's checks. For 85,000 small ones, the best scores (or that
  there's no week) matched trying every order of every week. The numbers in "no week is possible"
  were right.
- Odd text: accents, CJK and emoji in names, a recipe called `out`, commas and colons in names and
  numbers, lone CRs, UTF-16, and a file that's empty, doubled or cut short.
- `--out` with a blank, partial, padded or accented name, and with every night.
- A link, a folder, a pipe, the program's own output as its input, and a full disk.
- Times for 2,300 random dated pantries on the demo (at most 1.9 s), 5,000 recipes with 100 weeks and
  100 rounds (0.7 s), 100,000 menus (1.6 s), all lives 0 or 1, all prices 0, and few quick recipes.

# Second review of 2027-01-07, at 23311d1

This looked where the first review didn't. It found one more bug, also about time, and no wrong plan
or panic. The program hasn't changed since the first review, so its bug is still open.

## Bug: one night out can turn 4 s into 150 s

**Input.** The demo's recipes twice over, with a little parmesan on each. The parmesan has no
`use by` date and isn't in the pantry, so a cure for the first review's input may not cover this.

    { cat demo/kitchen.txt; sed -n '/^\[recipe/,$p' demo/kitchen.txt | sed 's/^\[recipe /&More /'; } |
      sed '/^\[recipe/a parmesan: 20 g' > tmp/slow.txt
    printf '[ingredients]\nparmesan: 500 g for 12.00, lasts 5 days\n' >> tmp/slow.txt
    time tmp/dinners tmp/slow.txt --out Wednesday

**The right answer** is the same plans in a few seconds at most. There's one dinner fewer to plan
than in the full week, which takes 4 s, and every week needs the same second package for Sunday. The
worst that README.md warns of is 16 s, for 500 recipes, and it doesn't say that a night out is slower.

**The program** printed nothing for 151 s, on four cores (527 s of CPU), with 60 recipes and the
default options. The plans then passed test/audit.py's checks. Variations:

| Wednesday is | 30 recipes (the demo's once) | 60 recipes |
|-|-|-|
| a night at home | 2.4 s | 4 s |
| deleted from the file, as before the ticket | 0.01 s | 0.02 s |
| marked by `--out` | 16 s | 151 s |

With 30 recipes, `Wednesday: out` in the file takes 15 s, and `--out Friday` takes 9 s. Being out on
Monday or Sunday takes 0.01 s or less.

## More on the first review's bug

It doesn't need a food that's in every recipe. A full fridge and a big cookbook are enough:

    cp demo/kitchen.txt tmp/full.txt
    for i in $(seq 15); do
      sed -n '/^\[recipe/,$p' demo/kitchen.txt | sed "s/^\[recipe /&$i /"
    done >> tmp/full.txt
    printf '%s\n' '[pantry]' 'tofu: 1200 g, use by Wednesday' 'broccoli: 1200 g, use by Thursday' \
      'eggs: 1440 g, use by Wednesday' 'cream: 1200 g, use by Thursday' \
      'tortillas: 960 g, use by Tuesday' >> tmp/full.txt
    time tmp/dinners tmp/full.txt

These 480 recipes take 31 s, or 0.02 s without the five dates. The ticket "Use opened food before it
goes off" asks for a second. Of 1,133 random well-stocked pantries, with 60 to 480 recipes that aren't
exact copies, 109 took over a second, and the worst took 37 s.

## For the owner to decide

- **A big cookbook can hide a week with no waste.** In 20 kitchens of 500 recipes, seven were made to
  finish each other's packages, for a score of 42.00. That week was never found, even with
  `--menus 100000`, and the default's first choice scored 28% to 54% more. With 30 or 100 recipes,
  the first choice always scored 42.00. README.md says that a better week may exist, but the plan
  doesn't say whether every week was tried.
- **The message for a mistyped night out doesn't mention `out`.** `Wednesday: Out` and
  `Wednesday: 30 min, out` are refused with "expected a time in whole minutes, as in '30 min'".

## What was tried

- How good the default search is, against trying every week. On the demo, 100 seeds with each of five
  sets of options all gave the three best scores. In 2,488 kitchens of 12 to 39 recipes with few quick
  ones, the first choice was always the best, and no list was too short. Four lists missed a later week.
- The last two tickets' promise that older files print as before. 1,500 random kitchens and options
  gave the same output as builds from before each ticket, and 500 recipes took about as long. With a
  night out, one core gave the same output as four.
- The options at their limits together, on 500 recipes with lives: 100 weeks, 100 rounds and 100,000
  menus (4.4 s). And up to 5,000 recipes with only just enough quick ones (at most 4.8 s).
- About 80 slips in the file and the command: misspelt headings and exclusions, `1,000 g`, `2,40`,
  `2 x 100 g`, two dates on a line, `#` and brackets in names, 0 g of an excluded food, `ß` against
  `SS`, an accent typed as two characters, terminal escapes, and two names after one `-x` or `--out`.
  Each was read sensibly or refused, apart from more of the extra colons that the first review lists.
