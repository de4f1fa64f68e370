// The rules that a week has to keep. Only this module can make a Week, and only a Week is printed,
// so the search that proposes the dinners needn't be trusted.
import ./fridge
import ./kitchen { Kitchen, Menu, Recipe }
import ./ledger { Account }
import ./scores

pub type Week {
  pub readonly dinners: Menu,
  pub readonly accounts: List<Account>,  // one for each of the kitchen's ingredients
}

pub spec fn has_nothing_excluded(kitchen: Kitchen, recipe: Recipe) -> Bool {
  every portion in recipe.portions {
    portion.ingredient < kitchen.ingredients.size
      and not kitchen.ingredients[portion.ingredient].is_excluded
  }
}

pub fn is_allowed(kitchen: Kitchen, recipe: Recipe) -> Bool {
  claim result == has_nothing_excluded(kitchen, recipe)

  recipe.portions.all(portion => not kitchen.ingredients[portion.ingredient].is_excluded)
}

pub fn fits(recipe: Recipe, minutes: Size) -> Bool { recipe.minutes <= minutes }

// The rules in SPEC.md's words. With the code that tests them, this shares only the count and the
// times of the dinners, and `nights_are_served` ties those to the listed nights.
pub spec fn keeps_rules(kitchen: Kitchen, dinners: [Size]) -> Bool {
  dinners.size == kitchen.dinner_count() and every at, dinner in dinners {
    dinner < kitchen.recipes.size
      and kitchen.recipes[dinner].minutes <= kitchen.cooking_times()[at]
      and not dinners[..at].has(dinner)
      and has_nothing_excluded(kitchen, kitchen.recipes[dinner])
  }
}

// What that means on the calendar: we get one dinner on each night that we're home, in the time
// that we have then, none on a night out, and never the same one twice.
pub proof fn nights_are_served(kitchen: Kitchen, dinners: [Size], night: Size, other: Size) {
  require keeps_rules(kitchen, dinners), night < kitchen.nights.size, other < kitchen.nights.size
  claim match kitchen.nights[night].minutes {
    none => kitchen.dinner_on(dinners, night) is none
    some(minutes) => kitchen.dinner_on(dinners, night) is some(dinner)
      and kitchen.recipes[dinner].minutes <= minutes
      and (other == night or kitchen.dinner_on(dinners, other) != dinner)
  }

  kitchen.dinners_go_on(night)
}

fn is_valid(kitchen: Kitchen, dinners: [Size]) -> Bool {
  claim result == keeps_rules(kitchen, dinners)

  if dinners.size != kitchen.dinner_count() { return false }
  times = kitchen.cooking_times()
  for at, dinner in dinners {
    if not fits(kitchen.recipes[dinner], times[at]) or dinners[..at].has(dinner) { return false }
    if not is_allowed(kitchen, kitchen.recipes[dinner]) { return false }
  }

  true
}

// Returns none if these dinners break a rule.
pub fn Week.of(kitchen: Kitchen, dinners: [Size]) -> Week? {
  claim (result is not none) == keeps_rules(kitchen, dinners)
  claim if result is some(week) {
    week.dinners == dinners and week.accounts.size == kitchen.ingredients.size
  }

  claim if result is some(week) {
    every i, ingredient in kitchen.ingredients {
      week.accounts[i].follows(
        ingredient,
        kitchen.nightly_grams(dinners, i),
        kitchen.second_half_start(),
      )
    }
  }

  claim if result is some(week) { scores.are_accounts_of(kitchen, dinners, week.accounts) }

  // Nobody eats a gram of an excluded ingredient, and none is bought.
  claim if result is some(week) {
    every i, ingredient in kitchen.ingredients {
      if ingredient.is_excluded {
        week.accounts[i].used == 0
          and week.accounts[i].first_packages == 0
          and week.accounts[i].second_packages == 0
      }
    }
  }

  if not is_valid(kitchen, dinners) { return none }
  accounts = ledger.accounts(kitchen, dinners)
  prove every i in 0..kitchen.ingredients.size {
    kitchen.nightly_grams(dinners, i).sum() == kitchen.exact_grams(dinners, i)
  } by {
    kitchen.week_adds_up(dinners, i)
  }

  prove every i, ingredient in kitchen.ingredients {
    if ingredient.is_excluded {
      accounts[i].used == 0 and accounts[i].thrown.sum() <= ingredient.stock
    }
  } by {
    prove kitchen.exact_grams(dinners, i) == 0
    fridge.unused_food_is_stock(ingredient, kitchen.nightly_grams(dinners, i))
  }

  Week { dinners, accounts }
}
