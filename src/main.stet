import cli
import io
import system
import ./kitchen { Kitchen }
import ./kitchen_file { BadLine }
import ./menus { TooFewDinners }
import ./report
import ./scores { WasteWeight }
import ./search { MenuCount, Refusal, RoundCount, Settings, WeekCount }

// Plans a week of dinners that use up the packages that they open.
data Options {
  file: cli.File,
  weeks: WeekCount = 3,           // how many of the best weeks to print
  exclude: List<Text>,            // also exclude this ingredient
  out: List<Text>,                // plan no dinner for this night
  waste_weight: WasteWeight = 3,  // how many times its price spoiled food counts for
  menus: MenuCount = 4000,        // how many menus to make for each half of the week
  rounds: RoundCount = 10,        // how many times to make menus and pair them
  seed: u32 = 1,                  // another seed tries other menus
}

Options is cli.Cli {
  file as "KITCHEN", weeks as "-n --weeks", exclude as "-x --exclude NAME", out as "--out NIGHT"
}

type UnknownExclusion { name: Text }
type UnknownNight { name: Text }

fn read_kitchen(options: Options) -> Kitchen {
  var file = kitchen_file.parse(io.read_text(options.file.path()))
  for name in options.exclude {
    if not file.exclude(name) { fail UnknownExclusion { name } }
  }

  for name in options.out {
    if not file.mark_out(name) { fail UnknownNight { name } }
  }

  file.kitchen
}

fn plan(options: Options) -> Text {
  kitchen = read_kitchen(options)
  settings = Settings {
    weeks: options.weeks,
    menus: options.menus,
    rounds: options.rounds,
    waste_weight: options.waste_weight,
    seed: options.seed,
  }

  report.outcome_text(kitchen, options.waste_weight, search.best_weeks(kitchen, settings))
}

fn shortage_text(shortage: TooFewDinners) -> Text {
  nights = shortage.nights.with_noun("night has", "nights have")
  dinners = shortage.dinners.with_noun("allowed recipe is", "allowed recipes are")
  "no week is possible: {nights} {shortage.minutes} min or less, and {dinners} that quick"
}

fn complain(exit_code: u8, message: Str) -> u8 {
  io.report(exit_code, "dinners: {system.unquoted_line(message)}")
}

// Writes all that a run prints, and returns its exit code.
fn finish_with(text: Str) -> u8 {
  io.with_stdout(add => add(text)) catch e { return complain(3, "the output is incomplete: {e}") }
  0
}

fn main() -> u8 {
  options = cli.read<Options>("dinners", prints_help: false) catch e {
    if e.reason is not :help { return cli.report(e) }
    return finish_with(e.help.map(line => "{line}\n").join(""))
  }

  text = plan(options) catch e {
    return match e {
      TooFewDinners(shortage) => complain(1, shortage_text(shortage))
      io.Error(error) => complain(2, "{error}")
      BadLine(line) => complain(2, "line {line.number}, '{line.text}': {line.problem.message}")
      UnknownExclusion(unknown) => {
        complain(2, "can't exclude '{unknown.name}', which isn't listed under [ingredients]")
      }
      UnknownNight(unknown) => {
        complain(2, "can't be out on '{unknown.name}', which isn't listed under [nights]")
      }
      Refusal(:no_nights) => complain(2, "no nights are listed under [nights]")
      Refusal(:out_every_night) => complain(2, "we're out every night, so there's nothing to plan")
      Refusal(:too_costly) => complain(2, "the prices and weights are too large to add up")
    }
  }

  finish_with(text)
}
