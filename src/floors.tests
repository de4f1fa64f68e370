// That a floor is never too high is proved. These test that it's high enough to save the search.
import random
import ./kitchen { Portion }
import ./plain_fridge { Household, PantryLine }
import ./samples

// The kitchen has as many recipes as dinners.
fn expect_exact_floor(house: Household, weight: WasteWeight) {
  possible = samples.every_menu(house.kitchen, house.kitchen.nights)
  best = possible.min_by(dinners => house.score(weight, dinners)) else return
  penalty = house.score(weight, best) - scores.pair_scores(house.kitchen, weight, [best], [[]])[0]

  floors = Floors(house.kitchen, weight)
  expect not floors.rule_out(best.sorted(), penalty)
  expect penalty == 0 or floors.rule_out(best.sorted(), penalty - 1)
}

test "the floor is exact for a food that most dinners use as much of, with any life and stock" (
  seed: u32,
  weight: WasteWeight,
) {
  var rng = random.new(seed)
  food = Ingredient { name: "", package: rng.between(1, 30), price: 100 }
  var amounts = List.filled(rng.between(2, 5), Grams(rng.between(1, 9)))
  if rng.chance(0.5) { amounts[0] = 0 }
  kitchen = samples.one_food(food, amounts, amounts.size)
  expect_exact_floor(Household(each(kitchen, samples.with_nights_out(kitchen, seed)), seed), weight)
}

// Gives each food no life, and one pantry line that has a date.
fn with_dates(take kitchen: Kitchen, seed: u32) -> Household {
  var rng = random.new(seed), pantries = List<List<PantryLine>>()
  nights = kitchen.nights.size
  for edit food in kitchen.ingredients {
    food = Ingredient { name: "", package: rng.between(1, 30), price: rng.below(900) }
    line = PantryLine { grams: rng.below(90), use_by: rng.below(nights) }
    food.add_stock(line.grams, line.use_by)
    pantries.push([line])
  }

  for edit recipe in kitchen.recipes {
    for edit portion in recipe.portions { portion.grams = rng.below(20) }
  }

  Household { kitchen, pantries }
}

test "the floor is exact for foods whose dates compete for the first nights" (
  seed: u32,
  nights: u8,
  weight: WasteWeight,
) {
  count = 1 + nights % 5
  kitchen = samples.any_kitchen(seed, count, count)
  expect_exact_floor(
    with_dates(each(kitchen, samples.with_nights_out(kitchen, seed)), seed),
    weight,
  )
}

test "the floor is exact for seven dinners whose dated foods compete" {
  seed = u32(each(0..20))
  expect_exact_floor(with_dates(samples.any_kitchen(seed, 7, 7), seed), 3)
}

test "a week is still scored if a recipe has more of a dated food than one line may" {
  var food = Ingredient { name: "", package: max_grams, price: 100 }
  food.add_stock(max_grams, 0)
  var kitchen = samples.one_food(food, [0, max_grams], 2)
  kitchen.recipes[1].portions.push(Portion { ingredient: 0, grams: max_grams })
  (kitchen.recipes[1].minutes, kitchen.nights[1].minutes) = (30, 30)
  var all = orders.Orders(kitchen, 3)
  expect all.best([0, 1], 400)?.penalty == 400 and all.best([0, 1], 399) is none
}
