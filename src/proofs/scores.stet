// Why a week's score is its base score plus its penalty, and how large a penalty can be.
part of scores

// Throwing out more never lowers a penalty.
pub proof fn penalty_grows(food: Ingredient, weight: WasteWeight, used: Int, less: Int, more: Int) {
  claim food_penalty(food, weight, used, used) == 0
  claim if less <= more {
    food_penalty(food, weight, used, less) <= food_penalty(food, weight, used, more)
  }
}

// Only the number of packages counts.
pub proof fn penalty_is_by_package(food: Ingredient, weight: Int, used: Int, gone: Int) {
  claim food_penalty(food, weight, used, fridge.exact_end(food, gone))
    == food_penalty(food, weight, used, gone)

  prove exact_packages(food, fridge.exact_end(food, gone)) == exact_packages(food, gone)
}

// Each package that replaces food adds its whole price to the waste, with no rounding.
proof fn food_score_splits(food: Ingredient, weight: Int, used: Int, thrown: Int) {
  claim exact_spend(food, used + thrown) + weight * exact_waste(food, used, thrown)
    == food_score(food, weight, used) + food_penalty(food, weight, used, used + thrown)

  more = exact_packages(food, used + thrown) - exact_packages(food, used)
  left = food.stock + exact_packages(food, used) * food.package - used
  whole_packages_are_exact(food, left, more)
}

proof fn whole_packages_are_exact(food: Ingredient, grams: Int, packages: Int) {
  claim ((grams + packages * food.package) * food.price).ceil_div(food.package)
    == (grams * food.price).ceil_div(food.package) + packages * food.price
}

// What goes off after the final night needn't be replaced, so it makes no difference.
proof fn final_night_is_free(food: Ingredient, weight: WasteWeight, used: [Int]) {
  spec cooked = fridge.exact_cooked(food, used)

  require fridge.are_grams(used)

  claim food_penalty(food, weight, used.sum(), exact_gone(food, used))
    == food_penalty(food, weight, used.sum(), cooked)

  fridge.opened_by_a_dinner(food, used, exact_packages(food, cooked) + 1)
  prove exact_packages(food, exact_gone(food, used)) == exact_packages(food, cooked)
}

pub proof fn penalty_is_never_negative(
  kitchen: Kitchen,
  weight: WasteWeight,
  dinners: [Size],
  i: Int,
) {
  require dinners.size <= kitchen.dinner_count()
  claim penalty_for(kitchen, weight, dinners, i) >= 0

  kitchen.week_adds_up(dinners, i)
  if kitchen.ingredients.get(i) is some(food) {
    used = kitchen.nightly_grams(dinners, i)
    fridge.gone_grows(food, used, 0)
    penalty_grows(food, weight, used.sum(), used.sum(), exact_gone(food, used))
  }
}

// There's no penalty for food that has no last night, or that no dinner uses.
pub proof fn penalty_is_zero(kitchen: Kitchen, weight: WasteWeight, dinners: [Size], i: Size) {
  require i < kitchen.ingredients.size, dinners.size <= kitchen.dinner_count()
  require not kitchen.ingredients[i].ages() or kitchen.exact_grams(dinners, i) == 0
  claim penalty_for(kitchen, weight, dinners, i) == 0

  kitchen.week_adds_up(dinners, i)
  (food, used) = (kitchen.ingredients[i], kitchen.nightly_grams(dinners, i))
  if food.ages() {
    fridge.unused_food_is_stock(food, used)
  } else {
    fridge.ageless_food_stays(food, used)
  }
}

// So no order of a week scores less than its base score.
pub proof fn score_is_base_and_penalty(kitchen: Kitchen, weight: WasteWeight, dinners: [Size]) {
  require dinners.size <= kitchen.dinner_count()
  claim week_score(kitchen, weight, dinners)
    == base_score(kitchen, weight, dinners) + week_penalty(kitchen, weight, dinners)
  claim week_penalty(kitchen, weight, dinners) >= 0

  prove every i in 0..kitchen.ingredients.size {
    penalty_for(kitchen, weight, dinners, i) >= 0
  } by {
    penalty_is_never_negative(kitchen, weight, dinners, i)
  }

  first_foods_split(kitchen, weight, dinners, kitchen.ingredients.size)
}

proof fn first_foods_split(kitchen: Kitchen, weight: WasteWeight, dinners: [Size], count: Size) {
  spec foods = kitchen.ingredients

  require count <= foods.size, dinners.size <= kitchen.dinner_count()

  claim range_list(0, count).sum(
    i => exact_spend(foods[i], kitchen.exact_grams(dinners, i) + week_thrown(kitchen, dinners, i))
  )
      + weight * range_list(0, count).sum(
        i => exact_waste(
          foods[i],
          kitchen.exact_grams(dinners, i),
          week_thrown(kitchen, dinners, i),
        )
      )
    == range_list(0, count).sum(i => food_score(foods[i], weight, kitchen.exact_grams(dinners, i)))
      + range_list(0, count).sum(i => penalty_for(kitchen, weight, dinners, i))

  decreases count

  if count > 0 {
    i = count - 1
    first_foods_split(kitchen, weight, dinners, i)
    food_score_splits(
      foods[i],
      weight,
      kitchen.exact_grams(dinners, i),
      week_thrown(kitchen, dinners, i),
    )
    kitchen.week_adds_up(dinners, i)
    final_night_is_free(foods[i], weight, kitchen.nightly_grams(dinners, i))
  }
}

spec fn most_penalty(food: Ingredient, weight: Int, nights: Int) -> Int {
  opaque
  if food.ages() {
    (food.stock.ceil_div(food.package) + nights) * food.price * (1 + weight)
  } else {
    0
  }
}

proof fn food_penalty_is_limited(
  food: Ingredient,
  weight: WasteWeight,
  used: Int,
  gone: Int,
  nights: Size,
) {
  require food.ages(), gone <= used + food.stock + nights * food.package
  claim food_penalty(food, weight, used, gone) <= most_penalty(food, weight, nights)

  most = food.stock.ceil_div(food.package) + nights
  prove food.stock + (exact_packages(food, used) + most) * food.package >= gone
  prove exact_packages(food, gone) - exact_packages(food, used) <= most
}

proof fn penalty_is_limited(kitchen: Kitchen, weight: WasteWeight, dinners: [Size]) {
  spec foods = kitchen.ingredients

  require dinners.size <= kitchen.dinner_count()

  claim week_penalty(kitchen, weight, dinners)
    <= range_list(0, foods.size).sum(i => most_penalty(foods[i], weight, kitchen.nights.size))

  prove every i, food in foods {
    penalty_for(kitchen, weight, dinners, i) <= most_penalty(food, weight, kitchen.nights.size)
  } by {
    used = kitchen.nightly_grams(dinners, i)
    if food.ages() {
      kitchen.week_adds_up(dinners, i)
      fridge.thrown_is_limited(food, used)
      food_penalty_is_limited(food, weight, used.sum(), exact_gone(food, used), kitchen.nights.size)
    } else {
      penalty_is_zero(kitchen, weight, dinners, i)
    }
  }
}
