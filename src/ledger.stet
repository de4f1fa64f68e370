// The week's account of each ingredient. The family shops twice, once before each half of the week,
// and the second half starts with whatever the first one left.
import ./fridge
import ./kitchen { Ingredient, Kitchen }

pub data Account {
  first_packages: Size,   // bought before the first half
  second_packages: Size,  // bought before the second half
  used: Size,             // grams, over the whole week
  carried: Size,          // grams on hand between the halves
  left: Size,             // grams on hand at the end

  // Grams thrown out after each night but the final one. It's empty if the food has no last night.
  thrown: List<Size> = [],
}

pub fn Account.packages(self) -> Size { @first_packages + @second_packages }

// Says what has to be true of an account, if the halves of the week use these amounts.
pub spec fn Account.is_right(self, ingredient: Ingredient, first: Int, second: Int) -> Bool {
  bought = (@first_packages + @second_packages) * ingredient.package
  first_on_hand = ingredient.stock + @first_packages * ingredient.package

  balances = @used == first + second and ingredient.stock + bought == @used + @left
  first_half_has_enough = first_on_hand >= first and @carried == first_on_hand - first
  opens_every_package = (@first_packages == 0 or @carried < ingredient.package)
    and (@second_packages == 0 or @left < ingredient.package)
  balances and first_half_has_enough and opens_every_package
}

// Returns the fewest packages that bring what's on hand up to what's needed.
pub fn packages_needed(ingredient: Ingredient, on_hand: Size, needed: Size) -> Size {
  if needed <= on_hand { 0 } else { (needed - on_hand).ceil_div(ingredient.package) }
}

// Returns the account for a week in which none of the ingredient is thrown out.
pub fn account(ingredient: Ingredient, first_used: Size, second_used: Size) -> Account {
  claim result.is_right(ingredient, first_used, second_used)

  // Nothing is bought that the pantry could have supplied.
  claim if first_used + second_used <= ingredient.stock {
    result.first_packages == 0 and result.second_packages == 0
  }

  first_packages = packages_needed(ingredient, ingredient.stock, first_used)
  carried = ingredient.stock + first_packages * ingredient.package - first_used
  second_packages = packages_needed(ingredient, carried, second_used)
  left = carried + second_packages * ingredient.package - second_used
  Account { first_packages, second_packages, used: first_used + second_used, carried, left }
}

// `used` has the grams for each night, and the first `half` of those are the first half's.
fn aging_account(ingredient: Ingredient, used: [Size], half: Size) -> Account {
  thrown = fridge.thrown_out(ingredient, used)

  // The shopping is the same as if the dinners had used what's thrown out.
  first_gone = used[..half].sum() + thrown.first_items(half).sum()
  second_gone = used.sum() + thrown.sum() - first_gone
  Account { ..account(ingredient, first_gone, second_gone), used: used.sum(), thrown }
}

// Returns an account for each of the kitchen's ingredients, given the dinners of each half.
pub fn accounts(kitchen: Kitchen, first: [Size], second: [Size]) -> List<Account> {
  claim result.size == kitchen.ingredients.size
  claim every i, ingredient in kitchen.ingredients {
    result[i].is_right(ingredient, kitchen.exact_grams(first, i), kitchen.exact_grams(second, i))
  }

  first_used = kitchen.grams_used(first)
  second_used = kitchen.grams_used(second)
  nightly = if kitchen.ages() {
    (first + second).map(each => kitchen.grams_used([each]))
  } else {
    []
  }

  List.filled_by(kitchen.ingredients.size, i => {
    ingredient = kitchen.ingredients[i]
    if not ingredient.ages() { return account(ingredient, first_used[i], second_used[i]) }
    aging_account(ingredient, nightly.map(used => used[i]), first.size)
  })
}
