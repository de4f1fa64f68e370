// The runs that print no plan. Each is checked for its exit code and its whole message.
import server/scenarios { CommandResult, run_command }
import ../main { run_on }
import ../samples { small_text }
import ./kitchens { night_out_text }

fn refused(exit_code: u8, message: Str) -> CommandResult {
  CommandResult { exit_code, stderr: "dinners: {message}\n" }
}

// Weeks that can't be planned.

test "an impossible week exits with 1" with scenarios {
  expect run_on(small_text, "-x pasta -x cabbage") == refused(
    1,
    "no week is possible: 1 night has 20 min or less, and 0 allowed recipes are that quick",
  )

  expect run_on("{small_text}\n[nights]\nFriday: 20 min\nSunday: 20 min", "-x pasta") == refused(
    1,
    "no week is possible: 3 nights have 20 min or less, and 1 allowed recipe is that quick",
  )
}

test "only the nights on which we cook count toward an impossible week" with scenarios {
  nights = "Tuesday: 20 min\nWednesday: 20 min\nThursday: out"
  text = night_out_text.replace("Tuesday: out\nWednesday: 30 min", nights)
  expect run_on(text, "--out Tuesday") == refused(
    1,
    "no week is possible: 2 nights have 20 min or less, and 1 allowed recipe is that quick",
  )
}

test "a file with no nights exits with 2" with scenarios {
  expect run_on("") == refused(2, "no nights are listed under [nights]")
}

test "being out every night exits with 2" with scenarios {
  nothing_to_plan = refused(2, "we're out every night, so there's nothing to plan")
  expect run_on(night_out_text, "--out Monday --out Wednesday") == nothing_to_plan
  expect run_on(night_out_text.replace("Wednesday: 30 min", ""), "--out Monday") == nothing_to_plan
  expect run_on("[nights]\nMonday: out") == nothing_to_plan
}

test "a kitchen whose scores might overflow exits with 2" with scenarios {
  names = List.filled_by(1000, i => "saffron {i}")
  ingredients = names.map(name => "{name}: 1 g for 1000000\n").join("")
  pantry = names.map(name => "{name}: 1000 kg\n").join("")
  expect run_on(
    "{small_text}\n[ingredients]\n{ingredients}[pantry]\n{pantry}",
    "--waste-weight 100",
  ) == refused(2, "the prices and weights are too large to add up")
}

// Mistakes in the command.

test "a missing file exits with 2" with scenarios {
  scenarios.run(main.main, autostart: false, () => {
    expect run_command("pantry") == refused(2, "\"pantry\": no such file or folder")
  })
}

test "an option that's out of range exits with 2" with scenarios {
  expect run_on(small_text, "--weeks 0") == refused(2, "--weeks must be 1 to 100 (see --help)")
}

test "excluding a food that isn't listed, or part of a name, exits with 2" with scenarios {
  name = each("nuts", "peanut")
  butter = each("", "\n[ingredients]\nPeanuts butter: 300 g for 3.00")
  expect run_on("{small_text}{butter}", "-x {name}")
    == refused(2, "can't exclude '{name}', which isn't listed under [ingredients]")
}

test "being out on a night that isn't listed exits with 2" with scenarios {
  name = each("Friday", "Mon")
  expect run_on(night_out_text, "--out {name}")
    == refused(2, "can't be out on '{name}', which isn't listed under [nights]")
}

// Mistakes on a line of the file.

test "a night with no time exits with 2, and names its line" with scenarios {
  expect run_on("[nights]\nMonday")
    == refused(2, "line 2, 'Monday': expected a night, as in 'Monday: 30 min'")
}

test "a recipe with no ingredients exits with 2, and names its heading" with scenarios {
  expect run_on("{small_text}\n[recipe Toast: 5 min]\n")
    == refused(2, "line 32, '[recipe Toast: 5 min]': this recipe has no ingredients")
}

test "a night out can't be listed twice" with scenarios {
  expect run_on(night_out_text.replace("Wednesday", "tuesday"))
    == refused(2, "line 4, 'tuesday: 30 min': this name is already listed")
}

test "a recipe's time isn't read from the end of one that has a colon" with scenarios {
  heading = each("[recipe Roast: 1:30 min]", "[recipe Roast 1:30 min]")
  expect run_on("{roast_text}\n{heading}\nbeef: 1 kg")
    == refused(2, "line 8, '{heading}': {unclear_time}")
}

test "two nights on a line aren't taken for one" with scenarios {
  line = "Monday: out, Tuesday: 30 min"
  expect run_on(roast_text.replace("Monday: 30 min", line))
    == refused(2, "line 2, '{line}': {unclear_time}")
}

test "a bad life or date exits with 2, and names its line" with scenarios {
  expect run_on(pudding_text("365 days", "cream: 150 g, use by Tuesday"))
    == refused(2, "line 7, 'cream: 150 g, use by Tuesday': this night isn't listed under [nights]")

  expect run_on(pudding_text("4 days", "rice: 500 g, use by Monday")) == refused(
    2,
    "line 7, 'rice: 500 g, use by Monday': this ingredient keeps, so it can't have a 'use by' night",
  )

  expect run_on(pudding_text("366 days", "cream: 150 g")) == refused(
    2,
    "line 4, 'cream: 300 g for 1.90, lasts 366 days': expected a whole number of days from 0 to 365, as in 'lasts 2 days'",
  )
}

test "an exclusion isn't lost in a comment that ends with an unusual line break" with scenarios {
  line_break = each("\r", "\u{2028}")
  text = small_text.replace("[exclude]\n", "[exclude]\n# Sam is allergic{line_break}")
  expect run_on(text, "-n 100") == refused(
    2,
    "line 16, '# Sam is allergic': an unusual line break follows this, so type it again with Enter",
  )
}

test "an excluded food isn't served under a second name that looks the same" with scenarios {
  twin = each("peanut  butter", "Pea\u{200b}nut\u{a0}butter")
  expect run_on(satay_text(twin))
    == refused(2, "line 6, '{twin}: 200 g for 1.00': this name is already listed")
}

// The fixtures, in the order of the tests.

const unclear_time = "a colon makes the time unclear: expected one name and one time in whole minutes, as in 'NAME: 90 min'"

const roast_text = """
  [nights]
  Monday: 30 min
  [ingredients]
  beef: 1 kg for 9.00
  rice: 1 kg for 1.80, keeps
  [recipe Fried rice: 20 min]
  rice: 300 g
  """

fn pudding_text(life: Str, stock: Str) -> Text {
  """
    [nights]
    Monday: 20 min
    [ingredients]
    cream: 300 g for 1.90, lasts {life}
    rice: 1 kg for 1.80, keeps
    [pantry]
    {stock}
    [recipe Pudding: 20 min]
    cream: 150 g
    rice: 100 g
    """
}

fn satay_text(twin: Str) -> Text {
  """
    [nights]
    Monday: 30 min
    [ingredients]
    peanut butter: 200 g for 1.00
    rice: 1 kg for 1.80, keeps
    {twin}: 200 g for 1.00
    [exclude]
    peanut butter
    [recipe Satay: 20 min]
    {twin}: 200 g
    [recipe Fried rice: 20 min]
    rice: 300 g
    """
}
