// What a plan shows, and the ways in which a kitchen file may be written.
import server/scenarios { CommandResult }
import ../main { run_on }
import ../samples { small_text }

// What a plan shows.

test "the best week is printed, and no week mentions the excluded peanuts" with scenarios {
  expect run_on(small_text, "-n 1") == CommandResult { stdout: best_small_week }
  expect not run_on(small_text, "-n 100").stdout.lower_ascii().contains("peanut")
}

test "stock that no dinner uses is among what remains" with scenarios {
  best = run_on(small_text.replace("[exclude]\npeanuts", ""), "-n 1 -x pasta").stdout
  expect best.contains("  peanuts    100       0     0   100  spoils, worth 0.25\n")
}

test "a week that only throws out excluded stock has no table or column for that" with scenarios {
  text =
    small_text.replace("peanuts: 100 g\n\n[exclude]", "peanuts: 100 g, use by Monday\n[exclude]")
  expect run_on(text, "-n 1") == CommandResult { stdout: best_small_week }
}

test "a week of one night has one shopping list" with scenarios {
  expect run_on(small_text.replace("Tuesday: 45 min", ""), "-n 1").stdout.count("Buy before") == 1
}

test "a kitchen that's too costly for the vector scorer is still planned to the cent"
    with scenarios {
  expect run_on(saffron_text, "--waste-weight 100") == CommandResult { stdout: saffron_weeks }
}

// How a file may be written.

test "a file may begin with a byte-order mark, as Windows editors write it" with scenarios {
  text = "\u{feff}{each("", "# Our kitchen\n")}{small_text}"
  expect run_on(text, "-n 1") == CommandResult { stdout: best_small_week }
}

test "a name may end in a digit, and a recipe's may have a colon before a word" with scenarios {
  expect run_on(colons_text) == CommandResult { stdout: colons_weeks }
}

test "sections may repeat in any order, with CR LF and with names in any case" with scenarios {
  text = "\u{feff}{jumbled_text}\n".replace("\n", "\r\n")
  expect run_on(text) == CommandResult { stdout: jumbled_weeks }
}

// The kitchens and their plans, in the order of the tests.

const best_small_week = """
  Pairings scored: 6. A score is spend + 3 x waste, and lower is better.

  == Choice 1: spend 3.40, waste 0.00, score 3.40 ==

  Dinners
    Monday   Creamy pasta  20 of 20 min
    Tuesday  Cabbage soup  40 of 45 min

  Buy before Monday: 3.40
    cream  1 x 300 g  2.40
    pasta  1 x 500 g  1.00

  Buy before Tuesday: nothing

  What will remain, in grams
             stock  bought  used  left
    pasta        0     500   400   100  keeps
    cream        0     300   300     0  finished
    cabbage    400       0   400     0  finished

  """

const saffron_text = """
  [nights]
  Monday: 20 min
  Tuesday: 40 min
  [ingredients]
  saffron: 1 g for 1000000.00
  cream: 300 g for 1.90, lasts 0 days
  [pantry]
  saffron: 1000 kg
  [recipe Soup: 20 min]
  cream: 100 g
  [recipe Risotto: 40 min]
  saffron: 1 g
  cream: 100 g
  [recipe Paella: 40 min]
  saffron: 1 g
  """

const saffron_weeks = """
  Pairings scored: 3. A score is spend + 100 x waste, and lower is better.

  == Choice 1: spend 1.90, waste 999999000001.27, score 99999900000128.90 ==

  Dinners
    Monday   Soup    20 of 20 min
    Tuesday  Paella  40 of 40 min

  Buy before Monday: 1.90
    cream  1 x 300 g  1.90

  Buy before Tuesday: nothing

  Throw out
    after Monday  cream  200 g

  What will remain, in grams
               stock  bought  used  thrown    left
    saffron  1000000       0     1       0  999999  spoils, worth 999999000000.00
    cream          0     300   100     200       0  spoils, worth 1.27

  == Choice 2: spend 3.80, waste 999999000002.54, score 99999900000257.80 ==

  Dinners
    Monday   Soup     20 of 20 min
    Tuesday  Risotto  40 of 40 min

  Buy before Monday: 1.90
    cream  1 x 300 g  1.90

  Buy before Tuesday: 1.90
    cream  1 x 300 g  1.90

  Throw out
    after Monday  cream  200 g

  What will remain, in grams
               stock  bought  used  thrown    left
    saffron  1000000       0     1       0  999999  spoils, worth 999999000000.00
    cream          0     600   200     200     200  spoils, worth 2.54

  """

const colons_text = """
  [nights]
  Monday:20 min
  Day 2: 40 min   # home by 18:30
  [ingredients]
  beef: 1 kg for 9.00
  rice: 1 kg for 1.80, keeps
  [recipe Curry: Thai style: 30 min]
  beef: 600 g
  rice: 300 g
  [recipe Soup 2: 20 min]
  beef: 400 g
  """

const colons_weeks = """
  Pairings scored: 2. A score is spend + 3 x waste, and lower is better.

  == Choice 1: spend 10.80, waste 0.00, score 10.80 ==

  Dinners
    Monday  Soup 2             20 of 20 min
    Day 2   Curry: Thai style  30 of 40 min

  Buy before Monday: 9.00
    beef  1 x 1000 g  9.00

  Buy before Day 2: 1.80
    rice  1 x 1000 g  1.80

  What will remain, in grams
          stock  bought  used  left
    rice      0    1000   300   700  keeps
    beef      0    1000  1000     0  finished

  """

const jumbled_text = """
  [recipe Leek soup: 40 min]
  Cream: 60 g  # for the pot
  LEEKS: 0.4 kg
  cream: 40 g  # to serve
  [Nights]
  Monday: 20 min
  [exclude]
  Peanuts
  [ingredients]
  cream: 300 g for 2.4
  leeks: 500g for 1.50
  [recipe Creamy pasta: 20 min]
  pasta: 400 g
  cream: 200 g
  [pantry]
  peanuts: 100 g
  [nights]
  Tuesday: 45 min
  [ingredients]
  pasta: 1 kg for 1.50, keeps
  peanuts: 200 g for 0.50
  [recipe Satay: 10 min]
  peanuts: 100 g
  """

const jumbled_weeks = """
  Pairings scored: 2. A score is spend + 3 x waste, and lower is better.

  == Choice 1: spend 5.40, waste 0.30, score 6.30 ==

  Dinners
    Monday   Creamy pasta  20 of 20 min
    Tuesday  Leek soup     40 of 45 min

  Buy before Monday: 3.90
    cream   1 x 300 g  2.40
    pasta  1 x 1000 g  1.50

  Buy before Tuesday: 1.50
    leeks  1 x 500 g  1.50

  What will remain, in grams
           stock  bought  used  left
    leeks      0     500   400   100  spoils, worth 0.30
    pasta      0    1000   400   600  keeps
    cream      0     300   300     0  finished

  """
