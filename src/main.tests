// These tests run the real main on a simulated machine.
import server/scenarios { CommandResult, run_command }
import ./samples { small_text }

fn with_kitchen(text: Str, scene: fn()) {
  scenarios.run(main, autostart: false, files: [("kitchen", text)], scene)
}

const best_small_week = """
  Pairings scored: 6. A score is spend + 3 x waste, and lower is better.

  == Choice 1: spend 3.40, waste 0.00, score 3.40 ==

  Dinners
    Monday   Creamy pasta  20 of 20 min
    Tuesday  Cabbage soup  40 of 45 min

  Buy before Monday: 3.40
    cream  1 x 300 g  2.40
    pasta  1 x 500 g  1.00

  Buy before Tuesday: nothing

  What will remain, in grams
             stock  bought  used  left
    pasta        0     500   400   100  keeps
    cream        0     300   300     0  finished
    cabbage    400       0   400     0  finished

  """

test "prints the best week, and never mentions the excluded peanuts" with scenarios {
  with_kitchen(small_text, () => {
    expect run_command("kitchen -n 1") == CommandResult { stdout: best_small_week }
    expect not run_command("kitchen -n 100").stdout.lower_ascii().contains("peanut")
  })
}

test "a file may begin with a byte-order mark, as Windows editors write it" with scenarios {
  with_kitchen("\u{feff}{each("", "# Our kitchen\n")}{small_text}", () => {
    expect run_command("kitchen -n 1") == CommandResult { stdout: best_small_week }
  })
}

const week_without_pasta = """
  Pairings scored: 2. A score is spend + 10 x waste, and lower is better.

  == Choice 1: spend 4.20, waste 2.40, score 28.20 ==

  Dinners
    Monday   Slaw          10 of 20 min
    Tuesday  Cabbage soup  40 of 45 min

  Buy before Monday: 1.80
    cabbage  1 x 900 g  1.80

  Buy before Tuesday: 2.40
    cream  1 x 300 g  2.40

  What will remain, in grams
             stock  bought  used  left
    cream        0     300   100   200  spoils, worth 1.60
    cabbage    400     900   900   400  spoils, worth 0.80

  """

test "options exclude more, and change what waste counts for" with scenarios {
  with_kitchen(small_text, () => {
    expect run_command("kitchen -x Pasta --waste-weight 10").stdout == week_without_pasta
  })
}

const butter_text = """
  [ingredients]
  Peanuts butter: 300 g for 3.00
  CRÈME: 200 g for 1.00

  [recipe Satay: 10 min]
  peanuts butter: 100 g

  [recipe Gratin: 10 min]
  crème: 200 g
  """

test "an option excludes the ingredient with that whole name, in any case" with scenarios {
  with_kitchen("{butter_text}\n{small_text.replace("[exclude]\npeanuts", "")}", () => {
    weeks = run_command("kitchen -n 100 -x peanuts -x Crème").stdout
    expect weeks.contains("Satay") and weeks.contains("Peanuts butter")
    expect ["Peanut noodles", "peanuts", "Gratin", "CRÈME"].all(word => not weeks.contains(word))
    expect run_command("kitchen -x peanut").exit_code == 2
  })
}

test "stock that no dinner uses is among what remains" with scenarios {
  with_kitchen(small_text.replace("[exclude]\npeanuts", ""), () => {
    best = run_command("kitchen -n 1 -x pasta").stdout
    expect best.contains("  peanuts    100       0     0   100  spoils, worth 0.25\n")
  })
}

test "each option reaches the search" with scenarios {
  settings = Settings { weeks: 2, menus: 30, rounds: 2, waste_weight: 7, seed: 5 }
  expected = report.outcome_text(samples.demo(), 7, search.best_weeks(samples.demo(), settings))
  with_kitchen(samples.demo_bytes.utf8_lossy(), () => {
    expect run_command("kitchen --weeks 2 --menus 30 --rounds 2 --waste-weight 7 --seed 5")
      == CommandResult { stdout: expected }
  })
}

test "a week of one night has one shopping list" with scenarios {
  with_kitchen(small_text.replace("Tuesday: 45 min", ""), () => {
    expect run_command("kitchen -n 1").stdout.count("Buy before") == 1
  })
}

fn refused(exit_code: u8, message: Str) -> CommandResult {
  CommandResult { exit_code, stderr: "dinners: {message}\n" }
}

test "an impossible week exits with 1" with scenarios {
  with_kitchen(small_text, () => {
    expect run_command("kitchen -x pasta -x cabbage") == refused(
      1,
      "no week is possible: 1 night has 20 min or less, and 0 allowed recipes are that quick",
    )

    scenarios.write_file("kitchen", "{small_text}\n[nights]\nFriday: 20 min\nSunday: 20 min")
    expect run_command("kitchen -x pasta") == refused(
      1,
      "no week is possible: 3 nights have 20 min or less, and 1 allowed recipe is that quick",
    )
  })
}

test "a mistake in the command or the file exits with 2" with scenarios {
  with_kitchen(small_text, () => {
    expect run_command("pantry") == refused(2, "\"pantry\": no such file or folder")
    expect run_command("kitchen -x nuts")
      == refused(2, "can't exclude 'nuts', which isn't listed under [ingredients]")
    expect run_command("kitchen --weeks 0").exit_code == 2

    scenarios.write_file("kitchen", "[nights]\nMonday")
    expect run_command("kitchen")
      == refused(2, "line 2, 'Monday': expected a night, as in 'Monday: 30 min'")
    scenarios.write_file("kitchen", "")
    expect run_command("kitchen") == refused(2, "no nights are listed under [nights]")
  })
}

test "an exclusion isn't lost in a comment that ends with an unusual line break" with scenarios {
  line_break = each("\r", "\u{2028}")
  text = small_text.replace("[exclude]\n", "[exclude]\n# Sam is allergic{line_break}")
  with_kitchen(text, () => {
    expect run_command("kitchen -n 100") == refused(
      2,
      "line 16, '# Sam is allergic': an unusual line break follows this, so type it again with Enter",
    )
  })
}

test "a kitchen whose scores might overflow exits with 2" with scenarios {
  names = List.filled_by(1000, i => "saffron {i}")
  ingredients = names.map(name => "{name}: 1 g for 1000000\n").join("")
  pantry = names.map(name => "{name}: 1000 kg\n").join("")
  with_kitchen("{small_text}\n[ingredients]\n{ingredients}[pantry]\n{pantry}", () => {
    expect run_command("kitchen --waste-weight 100")
      == refused(2, "the prices and weights are too large to add up")
  })
}
