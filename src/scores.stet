// What a pair of menus scores, worked out in the plain way. A lower score is better.
part proofs/scores

import ./fridge { exact_gone, exact_thrown }
import ./kitchen { Ingredient, Kitchen, Menu }
import ./ledger { Account }

// How many cents of purchases are as bad as one cent of food that spoils.
pub type WasteWeight = Int where 0 <= it <= 100

// The rules in README.md's words. These share nothing with the code, and don't split the week.

// The fewest packages that make up for what the stock lacks.
pub spec fn exact_packages(food: Ingredient, used: Int) -> Int {
  max(used - food.stock, 0).ceil_div(food.package)
}

pub spec fn exact_spend(food: Ingredient, used: Int) -> Int {
  exact_packages(food, used) * food.price
}

// What's thrown out has to be bought too.
pub spec fn exact_waste(food: Ingredient, used: Int, thrown: Int) -> Int {
  left = food.stock + exact_packages(food, used + thrown) * food.package - used - thrown
  if food.keeps or food.is_excluded {
    0
  } else {
    ((thrown + left) * food.price).ceil_div(food.package)
  }
}

// The grams of an ingredient that are thrown out, if the dinners are cooked in this order.
pub spec fn week_thrown(kitchen: Kitchen, dinners: [Size], i: Int) -> Int {
  if kitchen.ingredients.get(i) is some(food) {
    exact_thrown(food, kitchen.nightly_grams(dinners, i))
  } else {
    0
  }
}

pub spec fn week_spend(kitchen: Kitchen, dinners: [Size]) -> Int {
  range_list(0, kitchen.ingredients.size).sum(i => {
    exact_spend(
      kitchen.ingredients[i],
      kitchen.exact_grams(dinners, i) + week_thrown(kitchen, dinners, i),
    )
  })
}

pub spec fn week_waste(kitchen: Kitchen, dinners: [Size]) -> Int {
  range_list(0, kitchen.ingredients.size).sum(i => {
    exact_waste(
      kitchen.ingredients[i],
      kitchen.exact_grams(dinners, i),
      week_thrown(kitchen, dinners, i),
    )
  })
}

// A week's score is what it spends, plus the weighted value of what it wastes.
pub spec fn week_score(kitchen: Kitchen, weight: Int, dinners: [Size]) -> Int {
  opaque
  week_spend(kitchen, dinners) + weight * week_waste(kitchen, dinners)
}

// The *base score* is what a week would score if nothing were thrown out, so it's the same in any
// order. The *penalty* is the rest of its score.

pub spec fn food_score(food: Ingredient, weight: Int, used: Int) -> Int {
  exact_spend(food, used) + weight * exact_waste(food, used, 0)
}

pub spec fn base_score(kitchen: Kitchen, weight: Int, dinners: [Size]) -> Int {
  range_list(0, kitchen.ingredients.size).sum(i => {
    food_score(kitchen.ingredients[i], weight, kitchen.exact_grams(dinners, i))
  })
}

// The penalty for an ingredient, if `gone` grams of it are used or thrown out.
pub spec fn food_penalty(food: Ingredient, weight: Int, used: Int, gone: Int) -> Int {
  opaque
  more = exact_packages(food, gone) - exact_packages(food, used)
  more * food.price * if food.keeps or food.is_excluded { 1 } else { 1 + weight }
}

pub spec fn penalty_for(kitchen: Kitchen, weight: Int, dinners: [Size], i: Int) -> Int {
  opaque
  food = kitchen.ingredients.get(i) else return 0
  food_penalty(
    food,
    weight,
    kitchen.exact_grams(dinners, i),
    exact_gone(food, kitchen.nightly_grams(dinners, i)),
  )
}

pub spec fn week_penalty(kitchen: Kitchen, weight: Int, dinners: [Size]) -> Int {
  range_list(0, kitchen.ingredients.size).sum(i => penalty_for(kitchen, weight, dinners, i))
}

// Nobody pays for a package that isn't needed, and nothing runs short.
pub proof fn packages_are_fewest(food: Ingredient, used: Size, packages: Size) {
  claim (food.stock + packages * food.package >= used) == (packages >= exact_packages(food, used))
}

// Nobody eats from a package that was bought too long ago. Once the stock has run out, the packages
// bought for tonight and the `days` nights before it hold all that tonight's dinner uses.
pub proof fn old_packages_are_never_needed(food: Ingredient, days: Size, used: [Int]) {
  require fridge.are_grams(used), food.lasts == days, used.size > days + 1

  spec too_old = exact_packages(food, fridge.exact_cooked(food, used[..used.size - 1 - days]))
  spec bought = exact_packages(food, fridge.exact_cooked(food, used))
  claim if too_old > 0 or food.stock == 0 {
    used[used.size - 1] <= (bought - too_old) * food.package
  }

  fridge.gone_grows(food, used[..used.size - 1 - days], 0)
  prove used[..used.size - 1][..used.size - 1 - days] == used[..used.size - 1 - days]
}

// An excluded ingredient doesn't count, since no choice of dinners could save it.
pub fn can_spoil(ingredient: Ingredient) -> Bool {
  not ingredient.keeps and not ingredient.is_excluded
}

// Returns what one more package adds to a score, if no more of the food is used: its price, and
// that much more waste. `pair_scores` doesn't use this, since it checks the code that does.
pub inline fn package_score(food: Ingredient, weight: WasteWeight) -> Size {
  food.price * if can_spoil(food) { 1 + weight } else { 1 }
}

// Returns what these grams cost at the package's price, rounded up to a cent.
fn value_of(ingredient: Ingredient, grams: Size) -> Int {
  (grams * ingredient.price).ceil_div(ingredient.package)
}

// The account balances, and has no package that wasn't needed.
pub spec fn is_settled(food: Ingredient, account: Account) -> Bool {
  packages = account.first_packages + account.second_packages
  gone = account.used + account.thrown.sum()
  packages == exact_packages(food, gone)
    and account.left == food.stock + packages * food.package - gone
}

pub spec fn are_accounts_of(kitchen: Kitchen, dinners: [Size], accounts: [Account]) -> Bool {
  accounts.size == kitchen.ingredients.size and every i, food in kitchen.ingredients {
    accounts[i].used == kitchen.exact_grams(dinners, i)
      and accounts[i].thrown.sum() == week_thrown(kitchen, dinners, i)
      and is_settled(food, accounts[i])
  }
}

// Returns the cents spent on an ingredient.
pub fn spend(ingredient: Ingredient, account: Account) -> Int {
  claim if is_settled(ingredient, account) {
    result == exact_spend(ingredient, account.used + account.thrown.sum())
  }

  account.packages() * ingredient.price
}

// Returns the cents' worth of an ingredient that's thrown out or left to spoil.
pub fn waste(ingredient: Ingredient, account: Account) -> Int {
  claim if is_settled(ingredient, account) {
    result == exact_waste(ingredient, account.used, account.thrown.sum())
  }

  // Food that was paid for is never thrown out for free.
  claim (result > 0)
    == (can_spoil(ingredient) and account.thrown.sum() + account.left > 0 and ingredient.price > 0)

  if can_spoil(ingredient) { value_of(ingredient, account.thrown.sum() + account.left) } else { 0 }
}

// A week's cents, over all of its ingredients.
pub data Totals { spend: Int, waste: Int }

pub fn Totals.score(self, weight: WasteWeight) -> Int { @spend + weight * @waste }

pub fn totals(kitchen: Kitchen, accounts: [Account]) -> Totals {
  claim every dinners: Menu {
    if are_accounts_of(kitchen, dinners, accounts) {
      result.spend == week_spend(kitchen, dinners) and result.waste == week_waste(kitchen, dinners)
    }
  }

  var sums = Totals { spend: 0, waste: 0 }
  for i, ingredient in kitchen.ingredients {
    sums.spend += spend(ingredient, accounts[i])
    sums.waste += waste(ingredient, accounts[i])
  }

  sums
}

fn pair_score(
  kitchen: Kitchen,
  weight: WasteWeight,
  first_used: [Size],
  second_used: [Size],
) -> Int {
  proved require first_used.size == kitchen.ingredients.size == second_used.size
  claim result == range_list(0, kitchen.ingredients.size).sum(i => {
    food_score(kitchen.ingredients[i], weight, first_used[i] + second_used[i])
  })

  var score = 0
  for i, ingredient in kitchen.ingredients {
    invariant score == range_list(0, i)
      .sum(k => food_score(kitchen.ingredients[k], weight, first_used[k] + second_used[k]))

    account = ledger.account(ingredient, first_used[i], second_used[i])
    prove account.thrown.sum() == 0 and is_settled(ingredient, account)
    score += spend(ingredient, account) + weight * waste(ingredient, account)
  }

  score
}

// These are the base scores of the first so many pairings.
pub spec fn has_scores(
  kitchen: Kitchen,
  weight: Int,
  firsts: [Menu],
  seconds: [Menu],
  scores: [Int],
) -> Bool {
  every at, score in scores {
    seconds.size > 0
      and at / seconds.size < firsts.size
      and score
        == base_score(kitchen, weight, firsts[at / seconds.size] + seconds[at % seconds.size])
  }
}

// Gives every pairing its base score. That of `firsts[a]` with `seconds[b]` is at
// `a * seconds.size + b`.
pub fn pair_scores(
  kitchen: Kitchen,
  weight: WasteWeight,
  firsts: [Menu],
  seconds: [Menu],
) -> List<Int> {
  claim result.size == firsts.size * seconds.size
  claim has_scores(kitchen, weight, firsts, seconds, result)

  seconds_used = seconds.map(menu => kitchen.grams_used(menu))
  var scores = List<Int>()
  for a, menu in firsts {
    invariant scores.size == a * seconds.size

    // The scores so far are exact.
    invariant has_scores(kitchen, weight, firsts, seconds, scores)

    first_used = kitchen.grams_used(menu)
    for b, second_used in seconds_used {
      score = pair_score(kitchen, weight, first_used, second_used)
      prove score == base_score(kitchen, weight, menu + seconds[b])
      scores.push(score)
    }
  }

  scores
}

// Returns a number that an ingredient's score can't exceed, if at most `most_used` grams are used.
fn food_bound(food: Ingredient, weight: WasteWeight, most_used: Size) -> Int {
  claim every used in 0..=most_used { 0 <= food_score(food, weight, used) <= result }

  most_packages = most_used.ceil_div(food.package)
  most_left = max(food.stock, food.package)
  most_packages * food.price + weight * value_of(food, most_left)
}

// The same for what's added by replacing food that's thrown out. That's at most the stock, and then
// a package on each night.
fn penalty_bound(food: Ingredient, weight: WasteWeight, nights: Size) -> Int {
  claim result == most_penalty(food, weight, nights) >= 0

  if not food.ages() { return 0 }
  (food.stock.ceil_div(food.package) + nights) * food.price * (1 + weight)
}

// Returns a number that no score can exceed, for any dinners on the kitchen's nights.
pub fn upper_bound(kitchen: Kitchen, weight: WasteWeight) -> i128 {
  claim result >= 0
  claim every dinners: Menu {
    if dinners.size <= kitchen.dinner_count() {
      0 <= base_score(kitchen, weight, dinners) <= result
    }
  }

  claim every dinners: Menu {
    if dinners.size <= kitchen.dinner_count() { week_score(kitchen, weight, dinners) <= result }
  } by {
    if dinners.size <= kitchen.dinner_count() {
      score_is_base_and_penalty(kitchen, weight, dinners)
      penalty_is_limited(kitchen, weight, dinners)
    }
  }

  most_in_a_dinner = kitchen.most_in_a_dinner()
  var bound: i128 = 0
  for i, ingredient in kitchen.ingredients {
    invariant 0
      <= range_list(0, i)
        .sum(k => most_penalty(kitchen.ingredients[k], weight, kitchen.nights.size))
      <= bound
    invariant every dinners: Menu {
      if dinners.size <= kitchen.dinner_count() {
        0
          <= range_list(0, i)
            .sum(k => food_score(kitchen.ingredients[k], weight, kitchen.exact_grams(dinners, k)))
          <= bound - range_list(0, i)
            .sum(k => most_penalty(kitchen.ingredients[k], weight, kitchen.nights.size))
      }
    }

    most_used = most_in_a_dinner[i] * kitchen.dinner_count()
    prove every dinners: Menu {
      if dinners.size <= kitchen.dinner_count() {
        0 <= kitchen.exact_grams(dinners, i) <= most_used
      }
    } by {
      kitchen.grams_are_limited(dinners, i, most_in_a_dinner[i])
    }

    bound += food_bound(ingredient, weight, most_used)
    bound += penalty_bound(ingredient, weight, kitchen.nights.size)
  }

  bound
}
