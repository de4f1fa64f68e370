// The plans for weeks with a night out, whether the file or --out gives it.
import server/scenarios { CommandResult }
import ../main { run_on }
import ./kitchens {
  bacon_and_cabbage, cabbage_soup, creamy_pasta, dated_text, four_foods, night_out_text, pasta_bake,
  plain_rolls, rolls_with_bacon,
}

test "a night out keeps its place, and has no dinner and no shopping list" with scenarios {
  expect run_on(night_out_text, "-n 2") == CommandResult { stdout: night_out_weeks }
}

test "food ages on a night out, even the week's first or final one" with scenarios {
  expect run_on(aging_text) == CommandResult { stdout: aging_weeks }
}

test "--out can be repeated, in any case, and the first half gets the odd dinner" with scenarios {
  expect run_on(twice_out_text, "--out monday --out THURSDAY")
    == CommandResult { stdout: twice_out_weeks }
}

test "a night that's already out stays out, and one dinner has one list" with scenarios {
  expect run_on(one_dinner_text, "--out Friday -n 1") == CommandResult { stdout: one_dinner_weeks }
}

test "a night that no recipe is quick enough for can be out" with scenarios {
  expect run_on(tight_night_text, "--out Wednesday -x bacon")
    == CommandResult { stdout: tight_night_weeks }
}

test "--out prints what writing 'out' does, for any choice of nights" with scenarios {
  var written = copy dated_text, options = ""
  for line in dated_text.lines()[1..5] {
    if each(true, false) { continue }
    name = line.cut(':').0
    written = written.replace(line, "{name}: out")
    options.add(" --out {name.upper_ascii()}")
  }

  marked = run_on(dated_text, options)
  expect marked.exit_code == if written.count(": out") == 4 { 2 } else { 0 }
  expect run_on(written) == marked and run_on(written, options) == marked
}

// The kitchens and their plans, in the order of the tests.

const night_out_weeks = """
  Pairings scored: 3. A score is spend + 3 x waste, and lower is better.

  == Choice 1: spend 3.90, waste 0.00, score 3.90 ==

  Dinners
    Monday     Creamy pasta  20 of 20 min
    Tuesday    out
    Wednesday  Cabbage soup  30 of 30 min

  Buy before Monday: 3.90
    cream   1 x 300 g  2.40
    pasta  1 x 1000 g  1.50

  Buy before Wednesday: nothing

  What will remain, in grams
             stock  bought  used  left
    pasta        0    1000   400   600  keeps
    cream        0     300   300     0  finished
    cabbage    450       0   450     0  finished

  == Choice 2: spend 6.40, waste 1.53, score 10.99 ==

  Dinners
    Monday     Creamy pasta       20 of 20 min
    Tuesday    out
    Wednesday  Bacon and cabbage  25 of 30 min

  Buy before Monday: 3.90
    cream   1 x 300 g  2.40
    pasta  1 x 1000 g  1.50

  Buy before Wednesday: 2.50
    bacon  1 x 200 g  2.50

  What will remain, in grams
             stock  bought  used  left
    cream        0     300   200   100  spoils, worth 0.80
    cabbage    450       0   400    50  spoils, worth 0.10
    bacon        0     200   150    50  spoils, worth 0.63
    pasta        0    1000   400   600  keeps

  """

const aging_text = """
  [nights]
  Monday: out
  Tuesday: 10 min
  Wednesday: out
  Thursday: 20 min
  Friday: out
  [ingredients]
  mince: 500 g for 4.00, lasts 1 day
  cream: 300 g for 3.00, lasts 0 days
  eggs: 300 g for 3.00
  [pantry]
  cream: 100 g
  eggs: 100 g, use by Wednesday
  eggs: 100 g, use by Friday
  [recipe Tacos: 10 min]
  mince: 250 g
  [recipe Meatballs: 20 min]
  mince: 250 g
  cream: 200 g
  """

const aging_weeks = """
  Pairings scored: 2. A score is spend + 3 x waste, and lower is better.

  == Choice 1: spend 11.00, waste 8.00, score 35.00 ==

  Dinners
    Monday     out
    Tuesday    Tacos      10 of 10 min
    Wednesday  out
    Thursday   Meatballs  20 of 20 min
    Friday     out

  Buy before Tuesday: 4.00
    mince  1 x 500 g  4.00

  Buy before Thursday: 7.00
    mince  1 x 500 g  4.00
    cream  1 x 300 g  3.00

  Throw out
    after Monday     cream  100 g
    after Wednesday  mince  250 g
    after Wednesday  eggs   100 g
    after Thursday   cream  100 g

  What will remain, in grams
           stock  bought  used  thrown  left
    mince      0    1000   500     250   250  spoils, worth 4.00
    cream    100     300   200     200     0  spoils, worth 2.00
    eggs     200       0     0     100   100  spoils, worth 2.00

  """

const twice_out_text = four_foods(
  [
    "Monday: 40 min",
    "Tuesday: 25 min",
    "Wednesday: 20 min",
    "Thursday: 35 min",
    "Friday: 30 min",
    "Saturday: 90 min",
    "Sunday: 45 min",
  ],
  pantry: "",
  recipes: [creamy_pasta, cabbage_soup, bacon_and_cabbage, pasta_bake, rolls_with_bacon],
)

const twice_out_weeks = """
  Pairings scored: 10. A score is spend + 3 x waste, and lower is better.

  == Choice 1: spend 14.90, waste 1.90, score 20.60 ==

  Dinners
    Monday     out
    Tuesday    Bacon and cabbage  25 of 25 min
    Wednesday  Creamy pasta       20 of 20 min
    Thursday   out
    Friday     Cabbage soup       30 of 30 min
    Saturday   Cabbage rolls      60 of 90 min
    Sunday     Pasta bake         45 of 45 min

  Buy before Tuesday: 8.20
    cream     1 x 300 g  2.40
    cabbage   1 x 900 g  1.80
    bacon     1 x 200 g  2.50
    pasta    1 x 1000 g  1.50

  Buy before Saturday: 6.70
    cream    1 x 300 g  2.40
    cabbage  1 x 900 g  1.80
    bacon    1 x 200 g  2.50

  What will remain, in grams
             stock  bought  used  left
    cream        0     600   450   150  spoils, worth 1.20
    cabbage      0    1800  1450   350  spoils, worth 0.70
    pasta        0    1000   900   100  keeps
    bacon        0     400   400     0  finished

  """

const one_dinner_text = four_foods(
  ["Friday: out", "Saturday: 45 min", "Sunday: out   # at Grandma's"],
  pantry: "cream: 150 g",
  recipes: [creamy_pasta, pasta_bake],
)

const one_dinner_weeks = """
  Pairings scored: 2. A score is spend + 3 x waste, and lower is better.

  == Choice 1: spend 4.00, waste 1.88, score 9.64 ==

  Dinners
    Friday    out
    Saturday  Pasta bake  45 of 45 min
    Sunday    out

  Buy before Saturday: 4.00
    bacon   1 x 200 g  2.50
    pasta  1 x 1000 g  1.50

  What will remain, in grams
           stock  bought  used  left
    bacon      0     200    50   150  spoils, worth 1.88
    pasta      0    1000   500   500  keeps
    cream    150       0   150     0  finished

  """

const tight_night_text = four_foods(
  ["Monday: 30 min", "Tuesday: 20 min", "Wednesday: 5 min", "Thursday: 60 min"],
  pantry: "bacon: 100 g",
  recipes: [creamy_pasta, cabbage_soup, bacon_and_cabbage, pasta_bake, plain_rolls],
)

const tight_night_weeks = """
  Pairings scored: 3. A score is spend + 3 x waste, and lower is better.

  == Choice 1: spend 5.70, waste 0.00, score 5.70 ==

  Dinners
    Monday     Cabbage soup   30 of 30 min
    Tuesday    Creamy pasta   20 of 20 min
    Wednesday  out
    Thursday   Cabbage rolls  60 of 60 min

  Buy before Monday: 5.70
    cream     1 x 300 g  2.40
    cabbage   1 x 900 g  1.80
    pasta    1 x 1000 g  1.50

  Buy before Thursday: nothing

  What will remain, in grams
             stock  bought  used  left
    pasta        0    1000   400   600  keeps
    cream        0     300   300     0  finished
    cabbage      0     900   900     0  finished

  """
