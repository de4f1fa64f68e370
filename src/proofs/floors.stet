// Why no order of a week has a penalty below its floor.
part of floors

// Each order of the dinners that fits the nights has a penalty over the limit.
pub spec fn is_over(kitchen: Kitchen, weight: Int, dinners: [Size], limit: Int) -> Bool {
  every order: Menu {
    if is_order_of(kitchen, dinners, order) { week_penalty(kitchen, weight, order) > limit }
  }
}

// The nights of `used` begin with at least what those of `start` use. Then so many dinners use at
// least `grams`, and the other nights use nothing.
spec fn goes_on_from(
  kitchen: Kitchen,
  start: [Int],
  grams: Int,
  dinners: Int,
  used: [Int],
) -> Bool {
  opaque
  start.size <= used.size == kitchen.nights.size
    and used[start.size..].sum(each => Int(each > 0)) == dinners
    and every night, each in used {
      if night < start.size {
        each >= start[night]
      } else {
        each == 0 or each >= grams and kitchen.nights[night].minutes is not none
      }
    }
}

proof fn next_night_is_tried(
  kitchen: Kitchen,
  food: Ingredient,
  start: [Int],
  grams: Size,
  dinners: Size,
  used: [Int],
) {
  require goes_on_from(kitchen, start, grams, dinners, used)
  claim if start.size >= kitchen.nights.size {
    dinners == 0
      and exact_packages(food, exact_gone(food, start))
        <= exact_packages(food, exact_gone(food, used))
  } else {
    goes_on_from(kitchen, start + [0], grams, dinners, used)
      or dinners > 0
        and kitchen.nights[start.size].minutes is not none
        and goes_on_from(kitchen, start + [Int(grams)], grams, dinners - 1, used)
  }

  if start.size == used.size { fridge.more_use_more_gone(food, start, used) }
}

spec fn dinners_using(kitchen: Kitchen, i: Int, dinners: [Size]) -> Int {
  dinners.sum(dinner => Int(kitchen.exact_grams([dinner], i) > 0))
}

// The packages of an ingredient that are bought, if the dinners are cooked in this order.
spec fn bought(kitchen: Kitchen, i: Int, order: [Size]) -> Int {
  food = kitchen.ingredients.get(i) else return 0
  exact_packages(food, exact_gone(food, kitchen.nightly_grams(order, i)))
}

// Any week in which `count` dinners use the ingredient buys at least these packages.
spec fn has_to_buy(kitchen: Kitchen, i: Int, count: Int, packages: Int) -> Bool {
  opaque
  every order: Menu {
    if order.size == kitchen.dinner_count() and dinners_using(kitchen, i, order) == count {
      packages <= bought(kitchen, i, order)
    }
  }
}

proof fn week_is_tried(kitchen: Kitchen, i: Size, least: Size, order: [Size]) {
  require order.size == kitchen.dinner_count()
  require every recipe in kitchen.recipes {
    recipe.exact_grams(i) == 0 or least <= recipe.exact_grams(i) <= max_grams
  }

  claim goes_on_from(
    kitchen,
    [],
    least,
    dinners_using(kitchen, i, order),
    kitchen.nightly_grams(order, i),
  )
  claim every grams in kitchen.nightly_grams(order, i) { grams <= max_grams }

  kitchen.nights_add_up(order, i, kitchen.nights.size, grams => Int(grams > 0))
}

proof fn every_week_buys(kitchen: Kitchen, i: Size, least: Size, count: Size, packages: Size) {
  require i < kitchen.ingredients.size
  require every recipe in kitchen.recipes {
    recipe.exact_grams(i) == 0 or least <= recipe.exact_grams(i) <= max_grams
  }

  require every used: List<Int> {
    if goes_on_from(kitchen, [], least, count, used) {
      packages <= exact_packages(kitchen.ingredients[i], exact_gone(kitchen.ingredients[i], used))
    }
  }

  claim has_to_buy(kitchen, i, count, packages)

  prove every order: Menu {
    if order.size == kitchen.dinner_count() and dinners_using(kitchen, i, order) == count {
      packages <= bought(kitchen, i, order)
    }
  } by {
    week_is_tried(kitchen, i, least, order)
  }
}

spec fn Date.is_right(self, kitchen: Kitchen, food: Ingredient) -> Bool {
  any night in 1..kitchen.nights.size {
    food.due.get(night - 1) == @grams and kitchen.dinners_before(night) == @dinners
  }
}

spec fn Watched.is_right(self, kitchen: Kitchen, weight: Int) -> Bool {
  food = kitchen.ingredients.get(@ingredient) else return false
  @price == food.price * (if food.keeps or food.is_excluded { 1 } else { 1 + weight })
    and @grams.size == kitchen.recipes.size
    and (every r, recipe in kitchen.recipes { @grams[r] == recipe.exact_grams(@ingredient) })
    and (every count, packages in @fewest { has_to_buy(kitchen, @ingredient, count, packages) })
    and every date in @dates { date.is_right(kitchen, food) }
}

spec fn are_watched(kitchen: Kitchen, weight: Int, foods: [Watched]) -> Bool {
  foods.all_distinct(food => food.ingredient)
    and every food in foods { food.is_right(kitchen, weight) }
}

// The packages that the dinners need if nothing is thrown out.
spec fn base_packages(kitchen: Kitchen, i: Int, dinners: [Size]) -> Int {
  food = kitchen.ingredients.get(i) else return 0
  exact_packages(food, kitchen.exact_grams(dinners, i))
}

spec fn Demand.is_for(self, watched: Watched, kitchen: Kitchen, dinners: [Size]) -> Bool {
  i = watched.ingredient
  dinners.size <= max_nights
    and are_amounts(kitchen, i, dinners, @amounts)
    and @used == kitchen.exact_grams(dinners, i) == @amounts.sum()
    and @used <= max_nights * max_grams
    and @floor == (@packages - base_packages(kitchen, i, dinners)) * watched.price
}

// In each order of the dinners that fits the nights, the ingredient has at least this penalty.
spec fn is_unavoidable(kitchen: Kitchen, weight: Int, dinners: [Size], i: Int, least: Int) -> Bool {
  every order: Menu {
    if is_order_of(kitchen, dinners, order) { least <= penalty_for(kitchen, weight, order, i) }
  }
}

// Any order that buys these packages has at least their penalty.
proof fn packages_are_paid_for(
  watched: Watched,
  kitchen: Kitchen,
  weight: Int,
  dinners: [Size],
  order: [Size],
  packages: Int,
) {
  spec i = watched.ingredient

  require watched.is_right(kitchen, weight), is_order_of(kitchen, dinners, order)
  require packages <= bought(kitchen, i, order)

  claim (packages - base_packages(kitchen, i, dinners)) * watched.price
    <= penalty_for(kitchen, weight, order, i)

  orders.order_is_a_permutation(kitchen, dinners, order)
  prove penalty_for(kitchen, weight, order, i)
    == (bought(kitchen, i, order) - base_packages(kitchen, i, dinners)) * watched.price
}

proof fn floor_is_right(
  watched: Watched,
  kitchen: Kitchen,
  weight: Int,
  dinners: [Size],
  packages: Size,
) {
  spec i = watched.ingredient

  require watched.is_right(kitchen, weight), dinners.size == kitchen.dinner_count()
  require packages == base_packages(kitchen, i, dinners)
    or watched.fewest.get(dinners_using(kitchen, i, dinners)) == packages

  claim every order: Menu {
    if is_order_of(kitchen, dinners, order) {
      (packages - base_packages(kitchen, i, dinners)) * watched.price
        <= penalty_for(kitchen, weight, order, i)
    }
  } by {
    if is_order_of(kitchen, dinners, order) {
      orders.order_is_a_permutation(kitchen, dinners, order)
      kitchen.week_adds_up(order, i)
      fridge.gone_grows(kitchen.ingredients[i], kitchen.nightly_grams(order, i), 0)
      prove dinners_using(kitchen, i, order) == dinners_using(kitchen, i, dinners)
      packages_are_paid_for(watched, kitchen, weight, dinners, order, packages)
    }
  }
}

// Where each of an order's dinners is among the week's.
spec fn route_of(dinners: [Size], order: [Size]) -> [Size] {
  opaque

  claim result.size == order.size

  order.map(dinner => Size.of(dinners.find(dinner) else 0) else 0)
}

proof fn route_is_right(kitchen: Kitchen, dinners: [Size], order: [Size]) {
  spec route = route_of(dinners, order)

  require is_order_of(kitchen, dinners, order), dinners.size <= max_nights

  claim every k, at in route { at < dinners.size and dinners[at] == order[k] }
  claim is_route(route)
}

spec fn are_minutes(kitchen: Kitchen, dinners: [Size], minutes: [Size; max_nights]) -> Bool {
  every at, dinner in dinners {
    dinner < kitchen.recipes.size and minutes.get(at) == kitchen.recipes[dinner].minutes
  }
}

proof fn routes_are_in_time(kitchen: Kitchen, dinners: [Size], minutes: [Size; max_nights]) {
  require dinners.size == kitchen.dinner_count() <= max_nights
  require are_minutes(kitchen, dinners, minutes)
  claim every order: Menu {
    if is_order_of(kitchen, dinners, order) {
      is_in_time(route_of(dinners, order), minutes, kitchen.cooking_times())
    }
  }
}

spec fn are_amounts(kitchen: Kitchen, i: Int, dinners: [Size], amounts: Amounts) -> Bool {
  every at, grams in amounts {
    grams == if at < dinners.size { kitchen.exact_grams([dinners[at]], i) } else { 0 }
  }
}

// All that's used after a date comes on top of the stock that was due by then.
proof fn late_use_is_extra(kitchen: Kitchen, i: Size, date: Date, order: [Size]) {
  require i < kitchen.ingredients.size, order.size == kitchen.dinner_count()
  require date.is_right(kitchen, kitchen.ingredients[i])
  claim date.dinners <= order.size
    and date.grams + kitchen.exact_grams(order, i) - kitchen.exact_grams(order[..date.dinners], i)
      <= exact_gone(kitchen.ingredients[i], kitchen.nightly_grams(order, i))

  (food, used) = (kitchen.ingredients[i], kitchen.nightly_grams(order, i))
  kitchen.week_adds_up(order, i)
  prove every night in 1..kitchen.nights.size {
    if food.due.get(night - 1) == date.grams and kitchen.dinners_before(night) == date.dinners {
      date.dinners <= order.size
        and date.grams + used.sum() - kitchen.exact_grams(order[..date.dinners], i)
          <= exact_gone(food, used)
    }
  } by {
    kitchen.dinners_go_on(night)
    kitchen.nights_add_up(order, i, night, grams => grams)
    fridge.gone_grows(food, used, night)
  }
}

proof fn missed_is_bought(food: Ingredient, gone: Int, packages: Size, missed: Int) {
  require missed > 0, gone >= food.stock + packages * food.package + missed
  claim packages + missed.ceil_div(food.package) <= exact_packages(food, gone)
}

proof fn deadline_is_right(
  watched: Watched,
  kitchen: Kitchen,
  weight: Int,
  dinners: [Size],
  packages: Size,
  amounts: Amounts,
  date: Date,
  deadline: Deadline,
) {
  spec i = watched.ingredient

  require watched.is_right(kitchen, weight), dinners.size == kitchen.dinner_count() <= max_nights
  require are_amounts(kitchen, i, dinners, amounts), date.is_right(kitchen, kitchen.ingredients[i])
  require deadline.dinners == date.dinners, deadline.price == watched.price
  require deadline.package == kitchen.ingredients[i].package
  require deadline.grams
    == kitchen.exact_grams(dinners, i)
      - packages * deadline.package
      - kitchen.ingredients[i].stock
      + date.grams

  claim every order: Menu {
    if is_order_of(kitchen, dinners, order) {
      owed = deadline.owed(amounts, route_of(dinners, order))
      is_route(route_of(dinners, order))
        and (owed == 0
          or (packages - base_packages(kitchen, i, dinners)) * watched.price + owed
            <= penalty_for(kitchen, weight, order, i))
    }
  } by {
    if is_order_of(kitchen, dinners, order) {
      route_is_right(kitchen, dinners, order)
      late_use_is_extra(kitchen, i, date, order)
      route_uses_the_same(kitchen, i, dinners, order, amounts, date.dinners)
      missed = deadline.grams - kitchen.exact_grams(order[..date.dinners], i)
      if missed > 0 {
        orders.order_is_a_permutation(kitchen, dinners, order)
        food = kitchen.ingredients[i]
        missed_is_bought(food, exact_gone(food, kitchen.nightly_grams(order, i)), packages, missed)
        packages_are_paid_for(
          watched,
          kitchen,
          weight,
          dinners,
          order,
          packages + missed.ceil_div(deadline.package),
        )
      }
    }
  }
}

proof fn route_uses_the_same(
  kitchen: Kitchen,
  i: Size,
  dinners: [Size],
  order: [Size],
  amounts: Amounts,
  count: Size,
) {
  require is_order_of(kitchen, dinners, order), count <= dinners.size <= max_nights
  require are_amounts(kitchen, i, dinners, amounts)
  claim grams_on(route_of(dinners, order)[..count], amounts)
    == kitchen.exact_grams(order[..count], i)
  decreases count

  route_is_right(kitchen, dinners, order)
  if count > 0 {
    route_uses_the_same(kitchen, i, dinners, order, amounts, count - 1)
  }
}

// In any order, these foods' penalties come to at least the floor and the tolls.
spec fn is_floor(
  kitchen: Kitchen,
  weight: Int,
  dinners: [Size],
  foods: [Watched],
  floor: Int,
  tolls: Tolls,
) -> Bool {
  every order: Menu {
    if is_order_of(kitchen, dinners, order) {
      floor + tolls.paid(route_of(dinners, order))
        <= foods.sum(food => penalty_for(kitchen, weight, order, food.ingredient))
    }
  }
}

// The other foods can only add to that.
proof fn week_pays_it(
  kitchen: Kitchen,
  weight: WasteWeight,
  dinners: [Size],
  foods: [Watched],
  floor: Int,
  tolls: Tolls,
) {
  require are_watched(kitchen, weight, foods),
    is_floor(kitchen, weight, dinners, foods, floor, tolls)
  claim every order: Menu {
    if is_order_of(kitchen, dinners, order) {
      floor + tolls.paid(route_of(dinners, order)) <= week_penalty(kitchen, weight, order)
    }
  } by {
    if is_order_of(kitchen, dinners, order) {
      prove every i in 0..kitchen.ingredients.size {
        penalty_for(kitchen, weight, order, i) >= 0
      } by {
        scores.penalty_is_never_negative(kitchen, weight, order, i)
      }

      sum_by_key(
        foods,
        food => food.ingredient,
        kitchen.ingredients.size,
        i => penalty_for(kitchen, weight, order, i),
      )
    }
  }
}
