// Writes out the weeks that were found: the dinners, the shopping and what will remain.
import unicode
import ./kitchen { Ingredient, Kitchen }
import ./ledger { Account }
import ./scores { WasteWeight }
import ./search { Outcome }
import ./values { money }
import ./weeks { Week }

// What becomes of an ingredient, in the order in which they're listed.
type Fate = spoils | keeps | finished

fn fate(ingredient: Ingredient, account: Account) -> Fate {
  if account.left == 0 { :finished } else if ingredient.keeps { :keeps } else { :spoils }
}

fn section(title: Str, rows: [List<Text>], alignments: [unicode.Align]) -> Text {
  var text = "\n{title}\n"
  for line in unicode.format_table(rows, alignments).lines() { text.add("  {line}\n") }
  text
}

fn dinners_section(kitchen: Kitchen, week: Week) -> Text {
  var rows = List<List<Text>>()
  for i, night in kitchen.nights {
    recipe = kitchen.recipes[week.dinners[i]]
    rows.push([night.name, recipe.name, "{recipe.minutes} of {night.minutes} min"])
  }

  section("Dinners", rows, [:left, :left, :right])
}

// `packages` has the number to buy of each of the kitchen's ingredients.
fn shopping_section(kitchen: Kitchen, night: Size, packages: [Size]) -> Text {
  var rows = List<List<Text>>(), total = 0
  for i, ingredient in kitchen.ingredients {
    if packages[i] == 0 { continue }
    cost = packages[i] * ingredient.price
    total += cost
    rows.push([ingredient.name, "{packages[i]} x {ingredient.package} g", money(cost)])
  }

  amount = if rows.is_empty() { "nothing" } else { money(total) }
  section("Buy before {kitchen.nights[night].name}: {amount}", rows, [:left, :right, :right])
}

fn remains_row(ingredient: Ingredient, account: Account) -> List<Text> {
  bought = account.packages() * ingredient.package
  remark = match fate(ingredient, account) {
    :spoils => "spoils, worth {money(scores.waste(ingredient, account))}"
    :keeps => "keeps"
    :finished => "finished"
  }

  [ingredient.name, "{ingredient.stock}", "{bought}", "{account.used}", "{account.left}", remark]
}

fn remains_section(kitchen: Kitchen, week: Week) -> Text {
  var rows: List<List<Text>> = [["", "stock", "bought", "used", "left"]]
  for wanted in Fate.all {
    for i, ingredient in kitchen.ingredients {
      account = week.accounts[i]
      is_in_the_house = ingredient.stock > 0 or account.packages() > 0
      if is_in_the_house and not ingredient.is_excluded and fate(ingredient, account) == wanted {
        rows.push(remains_row(ingredient, account))
      }
    }
  }

  section("What will remain, in grams", rows, [:left, :right, :right, :right, :right])
}

fn week_text(kitchen: Kitchen, weight: WasteWeight, number: Int, week: Week) -> Text {
  totals = scores.totals(kitchen, week.accounts)
  summary = "spend {money(totals.spend)}, waste {money(totals.waste)}"
  var text = "\n== Choice {number}: {summary}, score {money(totals.score(weight))} ==\n"
  text.add(dinners_section(kitchen, week))
  text.add(shopping_section(kitchen, 0, week.accounts.map(account => account.first_packages)))

  half = kitchen.first_half_size()
  if half < kitchen.nights.size {
    text.add(shopping_section(kitchen, half, week.accounts.map(account => account.second_packages)))
  }

  text.add(remains_section(kitchen, week))
  text
}

pub fn outcome_text(kitchen: Kitchen, weight: WasteWeight, outcome: Outcome) -> Text {
  var text = "Pairings scored: {outcome.pairings.with_commas()}. "
  text.add("A score is spend + {weight} x waste, and lower is better.\n")
  for i, week in outcome.weeks { text.add(week_text(kitchen, weight, i + 1, week)) }
  text
}
