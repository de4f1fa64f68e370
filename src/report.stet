// Writes out the weeks that were found: the dinners, the shopping and what will remain.
import ./kitchen { Ingredient, Kitchen }
import ./ledger { Account }
import ./scores { WasteWeight }
import ./search { Outcome }
import ./tables { Align, Table }
import ./values { add_money, money }
import ./weeks { Week }

// What becomes of an ingredient, in the order in which they're listed.
type Fate = spoils | keeps | finished

fn fate(ingredient: Ingredient, account: Account) -> Fate {
  if account.thrown.sum() > 0 { return :spoils }
  if account.left == 0 { :finished } else if ingredient.keeps { :keeps } else { :spoils }
}

fn add_section(edit out: Text, title: Str, rows: Table) {
  out.add("\n{title}\n")
  rows.write(edit out)
}

fn add_dinners(edit out: Text, kitchen: Kitchen, week: Week) {
  var rows = Table([:left, :left, :right])
  for i, night in kitchen.nights {
    rows.add(night.name)
    if kitchen.dinner_on(week.dinners, i) is some(dinner) {
      recipe = kitchen.recipes[dinner]
      minutes = night.minutes else panic("a night out has no dinner")
      rows.add(recipe.name)
      rows.add_ascii((edit cell) => cell.add("{recipe.minutes} of {minutes} min"))
    } else {
      rows.add("out")
      rows.add("")
    }
  }

  add_section(edit out, "Dinners", rows)
}

// Adds the list for the half that begins with the dinner at `start`, unless it has no dinners.
// `packages` has the number to buy of each of the kitchen's ingredients.
fn add_shopping(edit out: Text, kitchen: Kitchen, start: Size, packages: [Size]) {
  night = kitchen.night_of(start) else return
  var rows = Table([:left, :right, :right]), total = 0
  for i, ingredient in kitchen.ingredients {
    if packages[i] == 0 { continue }
    cost = packages[i] * ingredient.price
    total += cost
    rows.add(ingredient.name)
    rows.add_ascii((edit cell) => cell.add("{packages[i]} x {ingredient.package} g"))
    rows.add_ascii((edit cell) => add_money(edit cell, cost))
  }

  amount = if rows.is_empty() { "nothing" } else { money(total) }
  add_section(edit out, "Buy before {kitchen.nights[night].name}: {amount}", rows)
}

// Returns a row for each night and ingredient that has something to throw out.
fn thrown_rows(kitchen: Kitchen, week: Week) -> Table {
  var rows = Table([:left, :left, :right])
  for at, night in kitchen.nights {
    for i, account in week.accounts {
      grams = account.thrown.get(at) else continue
      if grams == 0 or kitchen.ingredients[i].is_excluded { continue }
      rows.add("after {night.name}")
      rows.add(kitchen.ingredients[i].name)
      rows.add_ascii((edit cell) => cell.add("{grams} g"))
    }
  }

  rows
}

fn add_remains_row(edit rows: Table, ingredient: Ingredient, account: Account, has_thrown: Bool) {
  bought = account.packages() * ingredient.package
  rows.add(ingredient.name)
  for grams in [ingredient.stock, bought, account.used] { rows.add_number(grams) }
  if has_thrown { rows.add_number(account.thrown.sum()) }
  rows.add_number(account.left)
  rows.add_ascii((edit cell) => match fate(ingredient, account) {
    :spoils => {
      cell.add("spoils, worth ")
      add_money(edit cell, scores.waste(ingredient, account))
    }
    :keeps => cell.add("keeps")
    :finished => cell.add("finished")
  })
}

fn add_remains(edit out: Text, kitchen: Kitchen, week: Week, has_thrown: Bool) {
  var amounts: List<Str> = ["stock", "bought", "used", "left"]
  if has_thrown { amounts.insert(3, "thrown") }
  var rows = Table([Align.left] + amounts.map(_ => Align.right) + [Align.left])
  for heading in [""] + amounts + [""] { rows.add(heading) }
  for wanted in Fate.all {
    for i, ingredient in kitchen.ingredients {
      account = week.accounts[i]
      is_in_the_house = ingredient.stock > 0 or account.packages() > 0
      if is_in_the_house and not ingredient.is_excluded and fate(ingredient, account) == wanted {
        add_remains_row(edit rows, ingredient, account, has_thrown)
      }
    }
  }

  add_section(edit out, "What will remain, in grams", rows)
}

fn add_week(edit out: Text, kitchen: Kitchen, weight: WasteWeight, number: Int, week: Week) {
  totals = scores.totals(kitchen, week.accounts)
  summary = "spend {money(totals.spend)}, waste {money(totals.waste)}"
  out.add("\n== Choice {number}: {summary}, score {money(totals.score(weight))} ==\n")
  add_dinners(edit out, kitchen, week)
  add_shopping(edit out, kitchen, 0, week.accounts.map(account => account.first_packages))
  half = kitchen.first_half_size()
  add_shopping(edit out, kitchen, half, week.accounts.map(account => account.second_packages))

  thrown = thrown_rows(kitchen, week)
  if not thrown.is_empty() { add_section(edit out, "Throw out", thrown) }
  add_remains(edit out, kitchen, week, not thrown.is_empty())
}

pub fn outcome_text(kitchen: Kitchen, weight: WasteWeight, outcome: Outcome) -> Text {
  var text = "Pairings scored: {outcome.pairings.with_commas()}. "
  text.add("A score is spend + {weight} x waste, and lower is better.\n")
  for i, week in outcome.weeks { add_week(edit text, kitchen, weight, i + 1, week) }
  text
}
