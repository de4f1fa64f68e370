// Tests the options, by running the real main on a simulated machine. The files in end_to_end/ test
// the plans and the refusals in the same way.
import server/scenarios { CommandResult, run_command }
import ./samples { small_text }

// Runs the command on a file that has this text.
pub fn run_on(kitchen_text: Str, options: Str = "") -> CommandResult {
  var run = CommandResult {}
  scenarios.run(main, autostart: false, files: [("kitchen", kitchen_text)], () => {
    run = run_command("kitchen {options}")
  })

  run
}

test "options exclude more, and change what waste counts for" with scenarios {
  expect run_on(small_text, "-x Pasta --waste-weight 10").stdout == week_without_pasta
}

test "an option excludes the ingredient with that whole name, in any case" with scenarios {
  text = "{butter_text}\n{small_text.replace("[exclude]\npeanuts", "")}"
  weeks = run_on(text, "-n 100 -x peanuts -x Crème").stdout
  expect weeks.contains("Satay") and weeks.contains("Peanuts butter")
  expect ["Peanut noodles", "peanuts", "Gratin", "CRÈME"].all(word => not weeks.contains(word))
}

test "an option's name may have spaces around it" with scenarios {
  run = run_on(small_text, "-x pasta --out Monday")
  expect run.exit_code == 0 and run_on(small_text, "-x ' pasta ' --out ' Monday '") == run
}

test "an option excludes a food with an accent, and accented names line up" with scenarios {
  expect run_on(accents_text, "-x JALAPEÑOS") == CommandResult { stdout: accents_weeks }
}

test "with a waste weight of 0, the cheapest week comes first" with scenarios {
  expect run_on(slaw_text, "--waste-weight 0") == CommandResult { stdout: slaw_weeks }
}

test "each option reaches the search" with scenarios {
  settings = Settings { weeks: 2, menus: 30, rounds: 2, waste_weight: 7, seed: 5 }
  expected = report.outcome_text(samples.demo(), 7, search.best_weeks(samples.demo(), settings))
  options = "--weeks 2 --menus 30 --rounds 2 --waste-weight 7 --seed 5"
  expect run_on(samples.demo_bytes.utf8_lossy(), options) == CommandResult { stdout: expected }
}

test "--help lists --out" with scenarios {
  scenarios.run(main, autostart: false, () => {
    expect run_command("--help").stdout.contains("--out NIGHT")
  })
}

// The fixtures, in the order of the tests.

const week_without_pasta = """
  Pairings scored: 2. A score is spend + 10 x waste, and lower is better.

  == Choice 1: spend 4.20, waste 2.40, score 28.20 ==

  Dinners
    Monday   Slaw          10 of 20 min
    Tuesday  Cabbage soup  40 of 45 min

  Buy before Monday: 1.80
    cabbage  1 x 900 g  1.80

  Buy before Tuesday: 2.40
    cream  1 x 300 g  2.40

  What will remain, in grams
             stock  bought  used  left
    cream        0     300   100   200  spoils, worth 1.60
    cabbage    400     900   900   400  spoils, worth 0.80

  """

const butter_text = """
  [ingredients]
  Peanuts butter: 300 g for 3.00
  CRÈME: 200 g for 1.00

  [recipe Satay: 10 min]
  peanuts butter: 100 g

  [recipe Gratin: 10 min]
  crème: 200 g
  """

const accents_text = """
  [nights]
  Sábado: 20 min
  Domingo: 45 min
  [ingredients]
  crème fraîche: 200 g for 1.60
  jalapeños: 100 g for 0.90
  pickled jalapeños: 200 g for 1.40, keeps
  [recipe Salsa: 10 min]
  jalapeños: 100 g
  [recipe Nachos: 20 min]
  pickled jalapeños: 50 g
  crème fraîche: 80 g
  [recipe Soufflé: 45 min]
  crème fraîche: 100 g
  """

const accents_weeks = """
  Pairings scored: 2. A score is spend + 3 x waste, and lower is better.

  == Choice 1: spend 3.00, waste 0.16, score 3.48 ==

  Dinners
    Sábado   Nachos   20 of 20 min
    Domingo  Soufflé  45 of 45 min

  Buy before Sábado: 3.00
    crème fraîche      1 x 200 g  1.60
    pickled jalapeños  1 x 200 g  1.40

  Buy before Domingo: nothing

  What will remain, in grams
                       stock  bought  used  left
    crème fraîche          0     200   180    20  spoils, worth 0.16
    pickled jalapeños      0     200    50   150  keeps

  """

const slaw_text = """
  [nights]
  Monday: 30 min
  [ingredients]
  cabbage: 900 g for 1.80
  tofu: 400 g for 2.20
  [recipe Slaw: 10 min]
  cabbage: 200 g
  [recipe Baked tofu: 30 min]
  tofu: 400 g
  """

const slaw_weeks = """
  Pairings scored: 2. A score is spend + 0 x waste, and lower is better.

  == Choice 1: spend 1.80, waste 1.40, score 1.80 ==

  Dinners
    Monday  Slaw  10 of 30 min

  Buy before Monday: 1.80
    cabbage  1 x 900 g  1.80

  What will remain, in grams
             stock  bought  used  left
    cabbage      0     900   200   700  spoils, worth 1.40

  == Choice 2: spend 2.20, waste 0.00, score 2.20 ==

  Dinners
    Monday  Baked tofu  30 of 30 min

  Buy before Monday: 2.20
    tofu  1 x 400 g  2.20

  What will remain, in grams
          stock  bought  used  left
    tofu      0     400   400     0  finished

  """
