// The plans for kitchens whose food goes off.
import server/scenarios { CommandResult }
import ../main { run_on }
import ./kitchens { dated_text }

test "food that's thrown out is listed, and bought again" with scenarios {
  expect run_on(replaced_text, "-n 1") == CommandResult { stdout: replaced_weeks }
}

test "free food is thrown out like any other, but is worth nothing" with scenarios {
  best = run_on(replaced_text.replace("for 4.90", "for 0"), "-n 1").stdout
  expect best.contains("waste 0.00") and best.contains("after Wednesday  chicken  400 g")
  expect best.contains("400   200  spoils, worth 0.00")
}

test "dinners move across the halves to use food in time" with scenarios {
  expect run_on(reordered_text, "-n 1") == CommandResult { stdout: reordered_weeks }
}

test "weeks are ranked with their replacement packages" with scenarios {
  expect run_on(ranked_text, "-n 2") == CommandResult { stdout: ranked_weeks }
}

test "the stock with the soonest last night is used first" with scenarios {
  expect run_on(dated_text, "-n 1") == CommandResult { stdout: dated_weeks }
}

test "waste is rounded up once, and excluded stock isn't thrown out" with scenarios {
  expect run_on(rounded_text, "-n 1 --waste-weight 10 -x prawns")
    == CommandResult { stdout: rounded_weeks }
}

test "two half tubs age and a sealed one doesn't, and long-lived leftovers are waste"
    with scenarios {
  expect run_on(half_tubs_text) == CommandResult { stdout: half_tubs_weeks }
}

// The kitchens and their plans, in the order of the tests.

const replaced_text = """
  [nights]
  Monday: 10 min
  Tuesday: 20 min
  Wednesday: 30 min
  Thursday: 40 min
  [ingredients]
  chicken: 600 g for 4.90, lasts 2 days
  cream: 300 g for 1.90, lasts 1 day
  rice: 1 kg for 1.80, keeps
  [recipe Wraps: 10 min]
  chicken: 200 g
  [recipe Soup: 20 min]
  cream: 150 g
  [recipe Risotto: 30 min]
  cream: 150 g
  rice: 300 g
  [recipe Curry: 40 min]
  chicken: 400 g
  rice: 300 g
  """

const replaced_weeks = """
  Pairings scored: 6. A score is spend + 3 x waste, and lower is better.

  == Choice 1: spend 13.50, waste 4.90, score 28.20 ==

  Dinners
    Monday     Wraps    10 of 10 min
    Tuesday    Soup     20 of 20 min
    Wednesday  Risotto  30 of 30 min
    Thursday   Curry    40 of 40 min

  Buy before Monday: 6.80
    chicken  1 x 600 g  4.90
    cream    1 x 300 g  1.90

  Buy before Wednesday: 6.70
    chicken   1 x 600 g  4.90
    rice     1 x 1000 g  1.80

  Throw out
    after Wednesday  chicken  400 g

  What will remain, in grams
             stock  bought  used  thrown  left
    chicken      0    1200   600     400   200  spoils, worth 4.90
    rice         0    1000   600       0   400  keeps
    cream        0     300   300       0     0  finished

  """

const reordered_text = """
  [nights]
  Monday: 60 min
  Tuesday: 45 min
  Wednesday: 30 min
  Thursday: 50 min
  [ingredients]
  mince: 500 g for 4.80, lasts 1 day
  cream: 300 g for 1.90, lasts 1 day
  spinach: 250 g for 1.50, lasts 1 day
  [pantry]
  cream: 100 g, use by Monday
  [recipe Tacos: 25 min]
  mince: 250 g
  [recipe Soup: 20 min]
  cream: 100 g
  spinach: 125 g
  [recipe Lasagne: 45 min]
  mince: 250 g
  spinach: 125 g
  [recipe Meatloaf: 50 min]
  mince: 500 g
  """

const reordered_weeks = """
  Pairings scored: 30. A score is spend + 3 x waste, and lower is better.

  == Choice 1: spend 11.10, waste 0.00, score 11.10 ==

  Dinners
    Monday     Soup      20 of 60 min
    Tuesday    Lasagne   45 of 45 min
    Wednesday  Tacos     25 of 30 min
    Thursday   Meatloaf  50 of 50 min

  Buy before Monday: 6.30
    mince    1 x 500 g  4.80
    spinach  1 x 250 g  1.50

  Buy before Wednesday: 4.80
    mince  1 x 500 g  4.80

  What will remain, in grams
             stock  bought  used  left
    mince        0    1000  1000     0  finished
    cream      100       0   100     0  finished
    spinach      0     250   250     0  finished

  """

const ranked_text = """
  [nights]
  Monday: 10 min
  Tuesday: 20 min
  Wednesday: 30 min
  [ingredients]
  salmon: 400 g for 4.00, lasts 1 day
  eggs: 360 g for 1.90
  tofu: 400 g for 2.20
  [pantry]
  eggs: 100 g, use by Tuesday
  [recipe Salmon toast: 10 min]
  salmon: 200 g
  [recipe Omelette: 20 min]
  eggs: 460 g
  [recipe Fishcakes: 30 min]
  salmon: 200 g
  [recipe Baked tofu: 30 min]
  tofu: 400 g
  """

const ranked_weeks = """
  Pairings scored: 4. A score is spend + 3 x waste, and lower is better.

  == Choice 1: spend 8.10, waste 2.00, score 14.10 ==

  Dinners
    Monday     Salmon toast  10 of 10 min
    Tuesday    Omelette      20 of 20 min
    Wednesday  Baked tofu    30 of 30 min

  Buy before Monday: 5.90
    salmon  1 x 400 g  4.00
    eggs    1 x 360 g  1.90

  Buy before Wednesday: 2.20
    tofu  1 x 400 g  2.20

  Throw out
    after Tuesday  salmon  200 g

  What will remain, in grams
            stock  bought  used  thrown  left
    salmon      0     400   200     200     0  spoils, worth 2.00
    eggs      100     360   460       0     0  finished
    tofu        0     400   400       0     0  finished

  == Choice 2: spend 9.90, waste 4.00, score 21.90 ==

  Dinners
    Monday     Salmon toast  10 of 10 min
    Tuesday    Omelette      20 of 20 min
    Wednesday  Fishcakes     30 of 30 min

  Buy before Monday: 5.90
    salmon  1 x 400 g  4.00
    eggs    1 x 360 g  1.90

  Buy before Wednesday: 4.00
    salmon  1 x 400 g  4.00

  Throw out
    after Tuesday  salmon  200 g

  What will remain, in grams
            stock  bought  used  thrown  left
    salmon      0     800   400     200   200  spoils, worth 4.00
    eggs      100     360   460       0     0  finished

  """

const dated_weeks = """
  Pairings scored: 6. A score is spend + 3 x waste, and lower is better.

  == Choice 1: spend 4.80, waste 3.30, score 14.70 ==

  Dinners
    Monday     Wraps            10 of 10 min
    Tuesday    Raita and toast  20 of 20 min
    Wednesday  Korma            30 of 30 min
    Thursday   Laksa            40 of 40 min

  Buy before Monday: nothing

  Buy before Wednesday: 4.80
    chicken  1 x 600 g  4.80

  Throw out
    after Tuesday  coconut milk  100 g
    after Tuesday  chicken       300 g
    after Tuesday  yogurt        200 g

  What will remain, in grams
                  stock  bought  used  thrown  left
    coconut milk    500       0   400     100     0  spoils, worth 0.30
    chicken         600     600   900     300     0  spoils, worth 2.40
    yogurt          700       0   500     200     0  spoils, worth 0.60

  """

const rounded_text = """
  [nights]
  Friday: 20 min
  Saturday: 40 min
  [ingredients]
  mussels: 900 g for 5.00, lasts 0 days
  prawns: 200 g for 3.00, lasts 0 days
  cream: 300 g for 1.90, lasts 1 day
  cabbage: 900 g for 1.30
  [pantry]
  prawns: 150 g, use by Friday
  cabbage: 200 g, use by Friday
  cabbage: 250 g, use by Friday
  cabbage: 90 g, use by Saturday
  [recipe Steamed mussels: 20 min]
  mussels: 800 g
  cream: 100 g
  [recipe Chowder: 40 min]
  mussels: 880 g
  cream: 50 g
  """

const rounded_weeks = """
  Pairings scored: 2. A score is spend + 10 x waste, and lower is better.

  == Choice 1: spend 11.90, waste 2.40, score 35.90 ==

  Dinners
    Friday    Steamed mussels  20 of 20 min
    Saturday  Chowder          40 of 40 min

  Buy before Friday: 6.90
    mussels  1 x 900 g  5.00
    cream    1 x 300 g  1.90

  Buy before Saturday: 5.00
    mussels  1 x 900 g  5.00

  Throw out
    after Friday  mussels  100 g
    after Friday  cabbage  450 g

  What will remain, in grams
             stock  bought  used  thrown  left
    mussels      0    1800  1680     100    20  spoils, worth 0.67
    cream        0     300   150       0   150  spoils, worth 0.95
    cabbage    540       0     0     450    90  spoils, worth 0.78

  """

const half_tubs_text = """
  [nights]
  Monday: 10 min
  Tuesday: 20 min
  Wednesday: 30 min
  [ingredients]
  cream: 300 g for 2.40, lasts 1 day
  yogurt: 300 g for 1.20, lasts 1 day
  parsley: 50 g for 0, lasts 0 days
  eggs: 360 g for 1.90, lasts 365 days
  [pantry]
  cream: 150 g
  cream: 150 g
  yogurt: 300 g
  [recipe Scrambled eggs: 10 min]
  eggs: 240 g
  parsley: 10 g
  [recipe Omelette: 20 min]
  eggs: 300 g
  [recipe Korma: 30 min]
  cream: 300 g
  yogurt: 300 g
  """

const half_tubs_weeks = """
  Pairings scored: 3. A score is spend + 3 x waste, and lower is better.

  == Choice 1: spend 6.20, waste 3.35, score 16.25 ==

  Dinners
    Monday     Scrambled eggs  10 of 10 min
    Tuesday    Omelette        20 of 20 min
    Wednesday  Korma           30 of 30 min

  Buy before Monday: 3.80
    parsley   1 x 50 g  0.00
    eggs     2 x 360 g  3.80

  Buy before Wednesday: 2.40
    cream  1 x 300 g  2.40

  Throw out
    after Monday   parsley   40 g
    after Tuesday  cream    300 g

  What will remain, in grams
             stock  bought  used  thrown  left
    cream      300     300   300     300     0  spoils, worth 2.40
    parsley      0      50    10      40     0  spoils, worth 0.00
    eggs         0     720   540       0   180  spoils, worth 0.95
    yogurt     300       0   300       0     0  finished

  """
