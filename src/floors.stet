// Rules out a week whose penalty is too high in any order, without trying the orders.
//
// If even the best weeks have a penalty, millions of pairings have a base score that's low enough.
// That's nearly always down to a few foods, which have dated stock or are in most recipes. Those
// are *watched*, and what they're sure to add is a *floor* under the penalty.
part proofs/floors

import ./fridge { Fridge, exact_gone }
import ./kitchen { Grams, Ingredient, Kitchen, Menu, max_grams, max_nights }
import ./ledger { packages_needed }
import ./orders { is_order_of }
import ./scores { WasteWeight, exact_packages, penalty_for, week_penalty }
import ./weeks

// Each one takes time in every week, whether or not that uses it.
const max_watched = 32

// Returns the fewest packages to buy, if so many more dinners use `grams` each, from `night` on.
// It's none if we cook on too few nights.
fn fewest_packages(
  kitchen: Kitchen,
  food: Ingredient,
  grams: Size,
  before: Fridge,
  night: Size,
  dinners: Size,
) -> Size? {
  proved require before.is_right(food) and night == before.used.size <= kitchen.nights.size
  proved require before.gone == exact_gone(food, before.used)
  claim every used: List<Int> {
    if goes_on_from(kitchen, before.used, grams, dinners, used) {
      result is some(packages) and packages <= exact_packages(food, exact_gone(food, used))
    }
  } by {
    if goes_on_from(kitchen, before.used, grams, dinners, used) {
      next_night_is_tried(kitchen, food, before.used, grams, dinners, used)
    }
  }

  if night == kitchen.nights.size {
    return if dinners == 0 { packages_needed(food, food.stock, before.gone) } else { none }
  }

  without = fewest_packages(kitchen, food, grams, before.after(food, night, 0), night + 1, dinners)
  if dinners == 0 or kitchen.nights[night].is_out() { return without }
  after = before.after(food, night, grams)
  tonight = fewest_packages(kitchen, food, grams, after, night + 1, dinners - 1) else return without
  min(tonight, without else tonight)
}

type Watched {
  ingredient: Size,
  price: Size,         // what each extra package adds to the penalty
  grams: List<Grams>,  // for each of the kitchen's recipes
  fewest: List<Size>,  // the packages to buy, for each number of dinners that use it
}

// Returns none if no recipe uses the ingredient, or one uses too much of it for a vector's lanes.
fn Watched.of(kitchen: Kitchen, weight: WasteWeight, ingredient: Size) -> Watched? {
  claim if result is some(watched) {
    watched.ingredient == ingredient and watched.is_right(kitchen, weight)
  }

  food = kitchen.ingredients[ingredient]
  var grams = List<Grams>()
  for recipe in kitchen.recipes {
    total = recipe.portions.sum(each => if each.ingredient == ingredient { each.grams } else { 0 })
    grams.push(try Grams.of(total))
  }

  // Using more never saves a package, so each dinner is taken to use the least of any recipe.
  least = try grams.filter(each => each > 0).min()
  var fewest = List<Size>()
  for dinners in 0..kitchen.dinner_count() + 1 {
    invariant fewest.size == dinners
    invariant every count, packages in fewest { has_to_buy(kitchen, ingredient, count, packages) }

    packages = fewest_packages(kitchen, food, least, Fridge(food), 0, dinners)
      else panic("we cook on that many nights")
    proof every_week_buys(kitchen, ingredient, least, dinners, packages)
    fewest.push(packages)
  }

  price = food.price * if scores.can_spoil(food) { 1 + weight } else { 1 }
  Watched { ingredient, price, grams, fewest }
}

// Returns the penalty that the food has in any order.
inline fn Watched.floor(
  self,
  kitchen: Kitchen,
  weight: ProofOnly<WasteWeight>,
  dinners: [Size],
) -> Int {
  require dinners.size <= max_nights
  proved require @is_right(kitchen, weight) and dinners.size == kitchen.dinner_count()
  claim every order: Menu {
    if is_order_of(kitchen, dinners, order) {
      result <= penalty_for(kitchen, weight, order, @ingredient)
    }
  }

  food = kitchen.ingredients[@ingredient]
  var used: Size = 0, count: Size = 0
  for at, dinner in dinners {
    invariant used == kitchen.exact_grams(dinners[..at], @ingredient)
    invariant count == dinners_using(kitchen, @ingredient, dinners[..at])

    grams = @grams[dinner]
    used += grams
    count += Int(grams > 0)
  }

  base = packages_needed(food, food.stock, used)
  packages = max(base, @fewest[count])
  proof floor_is_right(self, kitchen, weight, dinners, packages)
  (packages - base) * @price
}

// Returns the ingredients to watch, with those that are likely to cost most first.
fn worth_watching(kitchen: Kitchen) -> List<Size> {
  claim result.all_distinct(i => i)

  if not kitchen.ages() { return [] }
  var uses = List.filled(kitchen.ingredients.size, 0), allowed = 0
  for recipe in kitchen.recipes {
    if not weeks.is_allowed(kitchen, recipe) { continue }
    allowed += 1
    for portion in recipe.portions { uses[portion.ingredient] += 1 }
  }

  found = List.filled_by(uses.size, i => Size(i)).filter(i => {
    food = kitchen.ingredients[i]
    is_staple = food.life() + 1 < kitchen.nights.size and 2 * uses[i] >= allowed
    is_staple or food.due.any(grams => grams > 0)
  })

  found.sorted_by(i => -uses[i] * kitchen.ingredients[i].price)
}

pub type Floors {
  pub readonly kitchen: read Kitchen,
  pub readonly weight: WasteWeight,
  foods: Frozen<List<Watched>>,
}
  claim are_watched(@kitchen, @weight, @foods.value)

pub fn Floors.new(kitchen: Kitchen, weight: WasteWeight) -> Floors {
  claim result.kitchen == kitchen and result.weight == weight

  chosen = worth_watching(kitchen)
  var foods = List<Watched>()
  for at, ingredient in chosen.first_items(max_watched) {
    invariant are_watched(kitchen, weight, foods)
    invariant every food in foods { chosen[..at].has(food.ingredient) }

    if Watched.of(kitchen, weight, ingredient) is some(food) { foods.push(food) }
  }

  Floors { kitchen, weight, foods: Frozen.of(foods) }
}

// Returns true only if each order of the dinners that fits the nights has a penalty over the limit.
pub fn Floors.rule_out(self, dinners: [Size], limit: Int) -> Bool {
  proved require dinners.size == @kitchen.dinner_count()
  claim if result { is_over(@kitchen, @weight, dinners, limit) }

  var floor = 0
  for at, food in @foods.value {
    invariant is_floor(@kitchen, @weight, dinners, @foods.value[..at], floor)

    floor += food.floor(@kitchen, proof_only(@weight), dinners)
    proof week_pays_it(@kitchen, @weight, dinners, @foods.value[..at + 1], floor)
    if floor > limit { return true }
  }

  false
}
