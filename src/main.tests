// These tests run the real main on a simulated machine.
import server/scenarios { CommandResult, run_command }
import ./samples { small_text }

// Runs the command on a file that has this text.
pub fn run_on(kitchen_text: Str, options: Str = "") -> CommandResult {
  var run = CommandResult {}
  scenarios.run(main, autostart: false, files: [("kitchen", kitchen_text)], () => {
    run = run_command("kitchen {options}")
  })

  run
}

fn with_kitchen(text: Str, scene: fn()) {
  scenarios.run(main, autostart: false, files: [("kitchen", text)], scene)
}

const best_small_week = """
  Pairings scored: 6. A score is spend + 3 x waste, and lower is better.

  == Choice 1: spend 3.40, waste 0.00, score 3.40 ==

  Dinners
    Monday   Creamy pasta  20 of 20 min
    Tuesday  Cabbage soup  40 of 45 min

  Buy before Monday: 3.40
    cream  1 x 300 g  2.40
    pasta  1 x 500 g  1.00

  Buy before Tuesday: nothing

  What will remain, in grams
             stock  bought  used  left
    pasta        0     500   400   100  keeps
    cream        0     300   300     0  finished
    cabbage    400       0   400     0  finished

  """

test "prints the best week, and never mentions the excluded peanuts" with scenarios {
  with_kitchen(small_text, () => {
    expect run_command("kitchen -n 1") == CommandResult { stdout: best_small_week }
    expect not run_command("kitchen -n 100").stdout.lower_ascii().contains("peanut")
  })
}

test "a file may begin with a byte-order mark, as Windows editors write it" with scenarios {
  with_kitchen("\u{feff}{each("", "# Our kitchen\n")}{small_text}", () => {
    expect run_command("kitchen -n 1") == CommandResult { stdout: best_small_week }
  })
}

const week_without_pasta = """
  Pairings scored: 2. A score is spend + 10 x waste, and lower is better.

  == Choice 1: spend 4.20, waste 2.40, score 28.20 ==

  Dinners
    Monday   Slaw          10 of 20 min
    Tuesday  Cabbage soup  40 of 45 min

  Buy before Monday: 1.80
    cabbage  1 x 900 g  1.80

  Buy before Tuesday: 2.40
    cream  1 x 300 g  2.40

  What will remain, in grams
             stock  bought  used  left
    cream        0     300   100   200  spoils, worth 1.60
    cabbage    400     900   900   400  spoils, worth 0.80

  """

test "options exclude more, and change what waste counts for" with scenarios {
  with_kitchen(small_text, () => {
    expect run_command("kitchen -x Pasta --waste-weight 10").stdout == week_without_pasta
  })
}

const butter_text = """
  [ingredients]
  Peanuts butter: 300 g for 3.00
  CRÈME: 200 g for 1.00

  [recipe Satay: 10 min]
  peanuts butter: 100 g

  [recipe Gratin: 10 min]
  crème: 200 g
  """

test "an option excludes the ingredient with that whole name, in any case" with scenarios {
  with_kitchen("{butter_text}\n{small_text.replace("[exclude]\npeanuts", "")}", () => {
    weeks = run_command("kitchen -n 100 -x peanuts -x Crème").stdout
    expect weeks.contains("Satay") and weeks.contains("Peanuts butter")
    expect ["Peanut noodles", "peanuts", "Gratin", "CRÈME"].all(word => not weeks.contains(word))
  })
}

test "stock that no dinner uses is among what remains" with scenarios {
  with_kitchen(small_text.replace("[exclude]\npeanuts", ""), () => {
    best = run_command("kitchen -n 1 -x pasta").stdout
    expect best.contains("  peanuts    100       0     0   100  spoils, worth 0.25\n")
  })
}

test "each option reaches the search" with scenarios {
  settings = Settings { weeks: 2, menus: 30, rounds: 2, waste_weight: 7, seed: 5 }
  expected = report.outcome_text(samples.demo(), 7, search.best_weeks(samples.demo(), settings))
  with_kitchen(samples.demo_bytes.utf8_lossy(), () => {
    expect run_command("kitchen --weeks 2 --menus 30 --rounds 2 --waste-weight 7 --seed 5")
      == CommandResult { stdout: expected }
  })
}

test "a week of one night has one shopping list" with scenarios {
  with_kitchen(small_text.replace("Tuesday: 45 min", ""), () => {
    expect run_command("kitchen -n 1").stdout.count("Buy before") == 1
  })
}

test "a week that only throws out excluded stock has no table or column for that" with scenarios {
  with_kitchen(
    small_text.replace("peanuts: 100 g\n\n[exclude]", "peanuts: 100 g, use by Monday\n[exclude]"),
    () => {
      expect run_command("kitchen -n 1") == CommandResult { stdout: best_small_week }
    },
  )
}

test "--help lists --out" with scenarios {
  with_kitchen("", () => { expect run_command("--help").stdout.contains("--out NIGHT") })
}

const colons_text = """
  [nights]
  Monday:20 min
  Day 2: 40 min   # home by 18:30
  [ingredients]
  beef: 1 kg for 9.00
  rice: 1 kg for 1.80, keeps
  [recipe Curry: Thai style: 30 min]
  beef: 600 g
  rice: 300 g
  [recipe Soup 2: 20 min]
  beef: 400 g
  """

const colons_weeks = """
  Pairings scored: 2. A score is spend + 3 x waste, and lower is better.

  == Choice 1: spend 10.80, waste 0.00, score 10.80 ==

  Dinners
    Monday  Soup 2             20 of 20 min
    Day 2   Curry: Thai style  30 of 40 min

  Buy before Monday: 9.00
    beef  1 x 1000 g  9.00

  Buy before Day 2: 1.80
    rice  1 x 1000 g  1.80

  What will remain, in grams
          stock  bought  used  left
    rice      0    1000   300   700  keeps
    beef      0    1000  1000     0  finished

  """

test "a name may end in a digit, and a recipe's may have a colon before a word" with scenarios {
  with_kitchen(colons_text, () => {
    expect run_command("kitchen") == CommandResult { stdout: colons_weeks }
  })
}
