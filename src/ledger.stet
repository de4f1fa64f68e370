// The week's account of each ingredient. The family shops twice, once before each half of the week,
// and the second half starts with whatever the first one left.
import ./fridge { as_ints, exact_cooked, exact_gone }
import ./kitchen { Ingredient, Kitchen }

pub data Account {
  first_packages: Size,   // bought before the first half
  second_packages: Size,  // bought before the second half
  used: Size,             // grams, over the whole week
  carried: Size,          // grams on hand between the halves
  left: Size,             // grams on hand at the end

  // Grams thrown out after each night but the final one. It's empty if the food has no last night.
  thrown: List<Size> = [],
}

pub fn Account.packages(self) -> Size { @first_packages + @second_packages }

// Says what has to be true of an account, if the halves of the week use or throw out these grams.
pub spec fn Account.is_right(self, ingredient: Ingredient, first: Int, second: Int) -> Bool {
  bought = (@first_packages + @second_packages) * ingredient.package
  first_on_hand = ingredient.stock + @first_packages * ingredient.package

  balances = @used + @thrown.sum() == first + second
    and ingredient.stock + bought == @used + @thrown.sum() + @left
  first_half_has_enough = first_on_hand >= first and @carried == first_on_hand - first
  opens_every_package = (@first_packages == 0 or @carried < ingredient.package)
    and (@second_packages == 0 or @left < ingredient.package)
  balances and first_half_has_enough and opens_every_package
}

// The grams that the first nights have used or thrown out.
pub spec fn Account.gone(self, used: [Int], nights: Int) -> Int {
  if 0 <= nights <= used.size {
    used[..nights].sum() + @thrown[..min(nights, @thrown.size)].sum()
  } else {
    0
  }
}

// Says all that has to be true of it, if each night uses these grams and the first half has `half`.
pub spec fn Account.follows(self, ingredient: Ingredient, used: [Int], half: Size) -> Bool {
  first = @gone(used, half)
  adds_up = @used == used.sum()
    and @thrown.sum() == fridge.exact_thrown(ingredient, used)
    and @is_right(ingredient, first, @used + @thrown.sum() - first)

  // Before each dinner, just the food that's past its last night has been thrown out.
  keeps_dates = every night in 0..used.size {
    @gone(used, night) == exact_gone(ingredient, used[..night])
  }

  // The first half's packages are opened by its dinners, and not just thrown out.
  first_on_hand = ingredient.stock + @first_packages * ingredient.package
  opens_every_package = half <= used.size
    and (@first_packages == 0
      or first_on_hand - exact_cooked(ingredient, used[..half]) < ingredient.package)
  adds_up and keeps_dates and opens_every_package
}

// Returns the fewest packages that bring what's on hand up to what's needed.
pub fn packages_needed(ingredient: Ingredient, on_hand: Size, needed: Size) -> Size {
  claim result == max(needed - on_hand, 0).ceil_div(ingredient.package)

  if needed <= on_hand { 0 } else { (needed - on_hand).ceil_div(ingredient.package) }
}

// Returns the account for a week in which none of the ingredient is thrown out.
pub fn account(ingredient: Ingredient, first_used: Size, second_used: Size) -> Account {
  claim result.is_right(ingredient, first_used, second_used) and result.thrown.is_empty()

  // Nothing is bought that the pantry could have supplied.
  claim if first_used + second_used <= ingredient.stock {
    result.first_packages == 0 and result.second_packages == 0
  }

  first_packages = packages_needed(ingredient, ingredient.stock, first_used)
  carried = ingredient.stock + first_packages * ingredient.package - first_used
  second_packages = packages_needed(ingredient, carried, second_used)
  left = carried + second_packages * ingredient.package - second_used
  Account { first_packages, second_packages, used: first_used + second_used, carried, left }
}

// `used` has the grams for each night, and the first `half` of those are the first half's.
fn aging_account(ingredient: Ingredient, used: [Size], half: Size) -> Account {
  claim result.follows(ingredient, as_ints(used), half)

  thrown = fridge.thrown_out(ingredient, used)
  spec exact = as_ints(used)
  prove every nights in 0..=used.size {
    exact[..nights] == as_ints(used[..nights]) and exact[..nights].sum() == used[..nights].sum()
  }

  prove used.sum() + thrown.sum() == exact_cooked(ingredient, exact)

  // The shopping is the same as if the dinners had used what's thrown out.
  first_gone = used[..half].sum() + thrown.first_items(half).sum()
  second_gone = used.sum() + thrown.sum() - first_gone
  shopping = account(ingredient, first_gone, second_gone)
  prove first_gone == exact_gone(ingredient, exact[..half])
    or first_gone == exact_cooked(ingredient, exact[..half])
  proof fridge.opened_by_a_dinner(ingredient, exact[..half], shopping.first_packages)
  Account { ..shopping, used: used.sum(), thrown }
}

proof fn ageless_account_follows(food: Ingredient, used: [Int], half: Size, found: Account) {
  require fridge.are_grams(used), not food.ages(), half <= used.size, found.thrown.is_empty()
  require found.is_right(food, used[..half].sum(), used[half..].sum())
  claim found.follows(food, used, half)

  fridge.ageless_food_stays(food, used[..half])
}

// Returns the grams of each ingredient that each listed night uses.
fn grams_by_night(kitchen: Kitchen, dinners: [Size]) -> List<List<Size>> {
  claim result.size == kitchen.nights.size and every night, used in result {
    used.size == kitchen.ingredients.size
      and every i, grams in used { grams == kitchen.nightly_grams(dinners, i)[night] }
  }

  List.filled_by(kitchen.nights.size, night => match kitchen.dinner_on(dinners, night) {
    some(dinner) => kitchen.grams_used([dinner])
    none => kitchen.grams_used([])
  })
}

// Returns an account for each of the kitchen's ingredients, given the week's dinners.
pub fn accounts(kitchen: Kitchen, dinners: [Size]) -> List<Account> {
  require dinners.size == kitchen.dinner_count()
  claim result.size == kitchen.ingredients.size
  claim every i, ingredient in kitchen.ingredients {
    result[i].follows(ingredient, kitchen.nightly_grams(dinners, i), kitchen.second_half_start())
  }

  first_used = kitchen.grams_used(dinners[..kitchen.first_half_size()])
  second_used = kitchen.grams_used(dinners[kitchen.first_half_size()..])
  half = kitchen.second_half_start()
  nightly = if kitchen.ages() { grams_by_night(kitchen, dinners) } else { [] }
  var found = List<Account>()
  found.reserve(kitchen.ingredients.size)
  for i, ingredient in kitchen.ingredients {
    invariant found.size == i and every k in 0..i {
      found[k].follows(kitchen.ingredients[k], kitchen.nightly_grams(dinners, k), half)
    }

    spec exact = kitchen.nightly_grams(dinners, i)
    if ingredient.ages() {
      used = nightly.map(each => each[i])
      prove as_ints(used) == exact
      found.push(aging_account(ingredient, used, half))
    } else {
      found.push(account(ingredient, first_used[i], second_used[i]))
      proof kitchen.week_adds_up(dinners, i)
      proof kitchen.nights_add_up(dinners, i, half, grams => grams)
      prove exact[..half].sum() == first_used[i]
      prove first_used[i] + second_used[i] == kitchen.exact_grams(dinners, i)
      prove exact[half..].sum() == second_used[i]
      proof ageless_account_follows(ingredient, exact, half, found[i])
    }
  }

  found
}
