// What a pair of menus scores, worked out in the plain way. A lower score is better.
import ./kitchen { Ingredient, Kitchen, Menu }
import ./ledger { Account }

// How many cents of purchases are as bad as one cent of food that spoils.
pub type WasteWeight = Int where 0 <= it <= 100

// An excluded ingredient doesn't count, since no choice of dinners could save it.
pub fn can_spoil(ingredient: Ingredient) -> Bool {
  not ingredient.keeps and not ingredient.is_excluded
}

// Returns what these grams cost at the package's price, rounded up to a cent.
fn value_of(ingredient: Ingredient, grams: Size) -> Int {
  (grams * ingredient.price).ceil_div(ingredient.package)
}

// Returns the cents spent on an ingredient.
pub fn spend(ingredient: Ingredient, account: Account) -> Int {
  account.packages() * ingredient.price
}

// Returns the cents' worth of an ingredient that's left to spoil.
pub fn waste(ingredient: Ingredient, account: Account) -> Int {
  // Food that was paid for is never thrown out for free.
  claim (result > 0) == (can_spoil(ingredient) and account.left > 0 and ingredient.price > 0)

  if can_spoil(ingredient) { value_of(ingredient, account.left) } else { 0 }
}

// A week's cents, over all of its ingredients.
pub data Totals { spend: Int, waste: Int }

pub fn Totals.score(self, weight: WasteWeight) -> Int { @spend + weight * @waste }

pub fn totals(kitchen: Kitchen, accounts: [Account]) -> Totals {
  var sums = Totals { spend: 0, waste: 0 }
  for i, ingredient in kitchen.ingredients {
    sums.spend += spend(ingredient, accounts[i])
    sums.waste += waste(ingredient, accounts[i])
  }

  sums
}

fn pair_score(
  kitchen: Kitchen,
  weight: WasteWeight,
  first_used: [Size],
  second_used: [Size],
) -> Int {
  var score = 0
  for i, ingredient in kitchen.ingredients {
    account = ledger.account(ingredient, first_used[i], second_used[i])
    score += spend(ingredient, account) + weight * waste(ingredient, account)
  }

  score
}

// Scores every pairing. The score of `firsts[a]` with `seconds[b]` is at `a * seconds.size + b`.
pub fn pair_scores(
  kitchen: Kitchen,
  weight: WasteWeight,
  firsts: [Menu],
  seconds: [Menu],
) -> List<Int> {
  seconds_used = seconds.map(menu => kitchen.grams_used(menu))
  var scores = List<Int>()
  for menu in firsts {
    first_used = kitchen.grams_used(menu)
    for second_used in seconds_used {
      scores.push(pair_score(kitchen, weight, first_used, second_used))
    }
  }

  scores
}

// Returns a number that no score can exceed, for any dinners on the kitchen's nights.
pub fn upper_bound(kitchen: Kitchen, weight: WasteWeight) -> i128 {
  var most_in_a_dinner = List.filled(kitchen.ingredients.size, 0)
  var in_this_dinner = List.filled(kitchen.ingredients.size, 0)
  for recipe in kitchen.recipes {
    for portion in recipe.portions { in_this_dinner[portion.ingredient] += portion.grams }
    for portion in recipe.portions {
      i = portion.ingredient
      most_in_a_dinner[i] = max(most_in_a_dinner[i], replace(edit in_this_dinner[i], 0))
    }
  }

  var bound: i128 = 0
  for i, ingredient in kitchen.ingredients {
    most_packages = (most_in_a_dinner[i] * kitchen.nights.size).ceil_div(ingredient.package)
    most_left = max(ingredient.stock, ingredient.package)
    bound += i128(most_packages * ingredient.price + weight * value_of(ingredient, most_left))
  }

  bound
}
