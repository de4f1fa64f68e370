// Why the jars give the plain score. jars.stet begins with the argument in words.
part of jars

spec fn spoil_weight(food: Ingredient, weight: Int) -> Int {
  if food.keeps or food.is_excluded { 0 } else { weight }
}

spec fn cents_of(food: Ingredient, grams: Int) -> Int {
  (grams * food.price).ceil_div(food.package)
}

spec fn rounding_of(food: Ingredient, grams: Int) -> Int {
  claim 0 <= result < food.package

  cents_of(food, grams) * food.package - grams * food.price
}

spec fn stock_score(food: Ingredient, weight: Int) -> Int {
  spoil_weight(food, weight) * cents_of(food, food.stock)
}

spec fn Jar.is_like(self, size: Int, price: Int, stock: Int) -> Bool {
  @size == size and @price == price and @on_hand() == stock
}

// How many whole jars of an amount the stock could never supply, and the rest of the amount.
spec fn Jar.certain(self, wanted: Int) -> Int { max(wanted / @size - @stock.spare, 0) }
spec fn Jar.uncertain(self, wanted: Int) -> Int { wanted - @certain(wanted) * @size }

spec fn is_grams_jar(jar: Jar, food: Ingredient, weight: Int) -> Bool {
  opaque
  jar.is_like(food.package, (1 + spoil_weight(food, weight)) * food.price, food.stock)
}

spec fn is_rounding_jar(jar: Jar, food: Ingredient, weight: Int) -> Bool {
  opaque
  jar.is_like(food.package, spoil_weight(food, weight), rounding_of(food, food.stock))
}

// Each ingredient has the right jars or none, and each jar is one ingredient's.
spec fn Shelf.is_right(self, kitchen: Kitchen, weight: Int) -> Bool {
  @jar_of.size == kitchen.ingredients.size
    and @food_in.size == @jars.size
    and (every i, food in kitchen.ingredients {
      if @jar_of[i] is some(j) {
        j < @jars.size
          and @food_in[j] == i
          and is_grams_jar(@jars[j], food, weight)
          and if spoil_weight(food, weight) > 0 {
            j + 1 < @jars.size
              and @food_in[j + 1] == i
              and is_rounding_jar(@jars[j + 1], food, weight)
          }
      }
    })
    and every j, i in @food_in {
      i < @jar_of.size
        and @jar_of[i] is some(first)
        and (j == first or j == first + 1 and spoil_weight(kitchen.ingredients[i], weight) > 0)
    }
}

spec fn Shelf.has_jar(self, kitchen: Kitchen, i: Int) -> Bool {
  0 <= i < min(@jar_of.size, kitchen.ingredients.size)
    and (@jar_of[i] is not none or kitchen.ingredients[i].price == 0)
}

spec fn Shelf.has_jars_for(self, kitchen: Kitchen, portions: [Portion]) -> Bool {
  every portion in portions { @has_jar(kitchen, portion.ingredient) }
}

// What one ingredient adds to a dinner's fixed cost.
spec fn fixed_part(food: Ingredient, weight: Int, grams: Int) -> Int {
  opaque
  spoils = spoil_weight(food, weight)
  max(grams / food.package - food.stock / food.package, 0) * (1 + spoils) * food.price
    - spoils * cents_of(food, grams)
}

// The draws are right for so many grams of the ingredient at `i`.
spec fn has_food(
  kitchen: Kitchen,
  weight: Int,
  shelf: Shelf,
  draws: [Draw],
  i: Int,
  grams: Int,
) -> Bool {
  if not (0 <= i < min(shelf.jar_of.size, kitchen.ingredients.size)) { return false }
  food = kitchen.ingredients[i]
  j = shelf.jar_of[i] else return grams == 0 or food.price == 0
  j < shelf.jars.size
    and drawn(shelf.jars, draws, j) == shelf.jars[j].uncertain(grams)
    and (spoil_weight(food, weight) <= 0
      or drawn(shelf.jars, draws, j + 1) == rounding_of(food, grams))
}

spec fn is_bill_for(
  kitchen: Kitchen,
  weight: Int,
  shelf: Shelf,
  draws: [Draw],
  fixed: Int,
  grams: [Int],
) -> Bool {
  opaque
  grams.size == kitchen.ingredients.size
    and fixed
      == range_list(0, grams.size).sum(i => fixed_part(kitchen.ingredients[i], weight, grams[i]))
    and every i in 0..grams.size { has_food(kitchen, weight, shelf, draws, i, grams[i]) }
}

spec fn grams_in(kitchen: Kitchen, recipe: Recipe) -> [Int] {
  range_list(0, kitchen.ingredients.size).map(i => recipe.exact_grams(i))
}

spec fn are_costs_for(
  kitchen: Kitchen,
  weight: Int,
  shelf: Shelf,
  costs: [Cost],
  every_draw: [Draw],
) -> Bool {
  costs.size <= kitchen.recipes.size
    and (every draw in every_draw { is_draw(shelf.jars, draw) })
    and every r, cost in costs {
      cost.first_draw <= cost.end_draw <= every_draw.size
        and are_one_dinner(shelf.jars, every_draw[cost.first_draw..cost.end_draw], cost.most)
        and is_bill_for(
          kitchen,
          weight,
          shelf,
          every_draw[cost.first_draw..cost.end_draw],
          cost.fixed,
          grams_in(kitchen, kitchen.recipes[r]),
        )
    }
}

proof fn zero_grams_cost_nothing(food: Ingredient, weight: Int, grams: Int) {
  require grams == 0 or food.price == 0
  claim fixed_part(food, weight, grams) == 0 and rounding_of(food, grams) == 0
}

proof fn empty_bill(kitchen: Kitchen, weight: Int, shelf: Shelf, grams: [Int]) {
  require shelf.is_right(kitchen, weight), grams.size == kitchen.ingredients.size
  require every each in grams { each == 0 }
  claim is_bill_for(kitchen, weight, shelf, [], 0, grams) and are_one_dinner(shelf.jars, [], 0)

  prove every food in kitchen.ingredients { fixed_part(food, weight, 0) == 0 }
}

proof fn none_added_yet(
  kitchen: Kitchen,
  weight: Int,
  shelf: Shelf,
  draws: [Draw],
  fixed: Int,
  grams: [Int],
  i: Size,
) {
  require is_bill_for(kitchen, weight, shelf, draws, fixed, grams), i < grams.size, grams[i] == 0
  claim grams.size == kitchen.ingredients.size and i < shelf.jar_of.size
  claim if shelf.jar_of[i] is some(j) {
    drawn(shelf.jars, draws, j) == 0
      and (spoil_weight(kitchen.ingredients[i], weight) <= 0
        or drawn(shelf.jars, draws, j + 1) == 0)
  }
}

proof fn grams_jar_is_fixed(jar: Jar, food: Ingredient, weight: Int, grams: Int) {
  require is_grams_jar(jar, food, weight)
  claim fixed_part(food, weight, grams)
    == jar.certain(grams) * jar.price - spoil_weight(food, weight) * cents_of(food, grams)

  prove jar.stock.spare == food.stock / food.package
}

proof fn rounding_is_uncertain(jar: Jar, food: Ingredient, weight: Int, grams: Int) {
  require is_rounding_jar(jar, food, weight)
  claim jar.certain(rounding_of(food, grams)) == 0
}

proof fn food_is_added(
  kitchen: Kitchen,
  weight: WasteWeight,
  shelf: Shelf,
  was: Bill,
  now: Bill,
  added: [Int],
  i: Size,
  grams: Int,
) {
  require shelf.is_right(kitchen, weight),
    is_bill_for(kitchen, weight, shelf, was.draws, was.fixed, added)
  require i < added.size, added[i] == 0, shelf.has_jar(kitchen, i)
  require has_food(kitchen, weight, shelf, now.draws, i, grams)
  require now.fixed == was.fixed + fixed_part(kitchen.ingredients[i], weight, grams)
  require every j, food in shelf.food_in {
    food == i or drawn(shelf.jars, now.draws, j) == drawn(shelf.jars, was.draws, j)
  }

  claim is_bill_for(kitchen, weight, shelf, now.draws, now.fixed, added.with_item_at(i, grams))

  after = added.with_item_at(i, grams)
  zero_grams_cost_nothing(kitchen.ingredients[i], weight, 0)
  sum_differs_at(
    range_list(0, added.size),
    i,
    k => fixed_part(kitchen.ingredients[k], weight, added[k]),
    k => fixed_part(kitchen.ingredients[k], weight, after[k]),
  )
}

// The price of what's bought for the ingredient at `i`, among the first `count` jars.
spec fn food_price(shelf: Shelf, draws: [Draw], i: Int, count: Int) -> Int {
  if count <= 0 { return 0 }
  is_its = count <= shelf.food_in.size and shelf.food_in[count - 1] == i
  food_price(shelf, draws, i, count - 1)
    + if is_its { jar_price(shelf.jars, draws, count - 1) } else { 0 }
}

spec fn jar_price(jars: [Jar], draws: [Draw], j: Int) -> Int {
  if 0 <= j < jars.size { jars[j].price * jars[j].bought(drawn(jars, draws, j)) } else { 0 }
}

// An ingredient's totals over some dinners: the grams, the whole packages that are certain to be
// bought, the cents that the portions round up to, and the fixed cost.
spec data Sums { grams: Int, certain: Int, cents: Int, fixed: Int }

spec fn food_sums(
  kitchen: Kitchen,
  weight: Int,
  food: Ingredient,
  i: Int,
  dinners: [Dinner],
) -> Sums {
  last = dinners.last() else return Sums { grams: 0, certain: 0, cents: 0, fixed: 0 }
  before = food_sums(kitchen, weight, food, i, dinners[..dinners.size - 1])
  grams = dinner_grams(kitchen, last, i)
  Sums {
    grams: before.grams + grams,
    certain: before.certain + max(grams / food.package - food.stock / food.package, 0),
    cents: before.cents + cents_of(food, grams),
    fixed: before.fixed + fixed_part(food, weight, grams),
  }
}

spec fn dinner_grams(kitchen: Kitchen, dinner: Dinner, i: Int) -> Int {
  claim result >= 0

  if dinner < kitchen.recipes.size { kitchen.recipes[dinner].exact_grams(i) } else { 0 }
}

spec fn Sums.are_right(self, food: Ingredient, weight: Int) -> Bool {
  spoils = spoil_weight(food, weight)
  @grams >= 0
    and @certain >= 0
    and (@certain == 0 or @grams >= (@certain + food.stock / food.package) * food.package)
    and @cents * food.package >= @grams * food.price
    and @fixed == @certain * (1 + spoils) * food.price - spoils * @cents
}

proof fn sums_are_right(
  kitchen: Kitchen,
  weight: Int,
  food: Ingredient,
  i: Int,
  dinners: [Dinner],
) {
  spec sums = food_sums(kitchen, weight, food, i, dinners)
  claim sums.are_right(food, weight)
  claim sums.grams == kitchen.exact_grams(as_menu(dinners), i)
  claim sums.fixed
    == dinners.sum(dinner => fixed_part(food, weight, dinner_grams(kitchen, dinner, i)))

  if dinners.last() is some(last) {
    sums_are_right(kitchen, weight, food, i, dinners[..dinners.size - 1])
    unfold fixed_part(food, weight, dinner_grams(kitchen, last, i))
  }
}

// The packages that are certain, and those that the jar of grams then buys, are all that's needed.
proof fn packages_add_up(jar: Jar, food: Ingredient, weight: Int, sums: Sums) {
  require is_grams_jar(jar, food, weight), sums.are_right(food, weight)
  claim sums.certain + jar.bought(sums.grams - sums.certain * food.package)
    == scores.exact_packages(food, sums.grams)
}

// The jar of rounding pays back what rounding each portion on its own took off the waste.
proof fn rounding_is_paid_back(jar: Jar, food: Ingredient, weight: Int, sums: Sums, packages: Int) {
  require is_rounding_jar(jar, food, weight), sums.cents * food.package >= sums.grams * food.price
  claim cents_of(food, food.stock + packages * food.package - sums.grams)
    == cents_of(food, food.stock)
      + packages * food.price
      - sums.cents
      + jar.bought(sums.cents * food.package - sums.grams * food.price)

  rounding = sums.cents * food.package - sums.grams * food.price
  cents = cents_of(food, food.stock) + packages * food.price - sums.cents + jar.bought(rounding)
  prove cents * food.package
    == (food.stock + packages * food.package - sums.grams) * food.price + jar.rest(rounding)
}

spec fn Jars.are_for(self, kitchen: Kitchen, weight: Int, shelf: Shelf) -> Bool {
  shelf.is_right(kitchen, weight)
    and @all == shelf.jars
    and @costs.size == kitchen.recipes.size
    and are_costs_for(kitchen, weight, shelf, @costs, @every_draw)
    and @constant == range_list(0, kitchen.ingredients.size)
      .sum(i => stock_score(kitchen.ingredients[i], weight))
}

proof fn dinner_is_billed(kitchen: Kitchen, weight: Int, shelf: Shelf, jars: Jars, dinner: Dinner) {
  require jars.are_for(kitchen, weight, shelf)
  claim every i in 0..kitchen.ingredients.size {
    has_food(kitchen, weight, shelf, jars.dinner_draws(dinner), i, dinner_grams(kitchen, dinner, i))
  }

  claim (if dinner < jars.costs.size { jars.costs[dinner].fixed } else { 0 })
    == range_list(0, kitchen.ingredients.size)
      .sum(i => fixed_part(kitchen.ingredients[i], weight, dinner_grams(kitchen, dinner, i)))

  if dinner < jars.costs.size {
    grams = grams_in(kitchen, kitchen.recipes[dinner])
    prove is_bill_for(
      kitchen,
      weight,
      shelf,
      jars.dinner_draws(dinner),
      jars.costs[dinner].fixed,
      grams,
    )
    unfold is_bill_for(
      kitchen,
      weight,
      shelf,
      jars.dinner_draws(dinner),
      jars.costs[dinner].fixed,
      grams,
    )
    prove every i in 0..kitchen.ingredients.size { grams[i] == dinner_grams(kitchen, dinner, i) }
  } else {
    prove every food in kitchen.ingredients { fixed_part(food, weight, 0) == 0 }
  }
}

proof fn food_is_drawn(
  kitchen: Kitchen,
  weight: WasteWeight,
  shelf: Shelf,
  jars: Jars,
  dinners: [Dinner],
  i: Size,
) {
  require jars.are_for(kitchen, weight, shelf), i < kitchen.ingredients.size

  spec food = kitchen.ingredients[i]
  spec sums = food_sums(kitchen, weight, food, i, dinners)
  spec draws = jars.menu_draws(dinners)
  claim if shelf.jar_of[i] is some(j) {
    drawn(jars.all, draws, j) == sums.grams - sums.certain * food.package
      and (spoil_weight(food, weight) == 0
        or drawn(jars.all, draws, j + 1) == sums.cents * food.package - sums.grams * food.price)
  } else {
    sums.fixed == 0 and (sums.grams == 0 or food.price == 0)
  }

  if dinners.last() is some(last) {
    food_is_drawn(kitchen, weight, shelf, jars, dinners[..dinners.size - 1], i)
    jars.draws_step(dinners, dinners.size - 1)
    dinner_is_billed(kitchen, weight, shelf, jars, last)
    prove has_food(
      kitchen,
      weight,
      shelf,
      jars.dinner_draws(last),
      i,
      dinner_grams(kitchen, last, i),
    )
    if shelf.jar_of[i] is some(j) {
      unfold is_grams_jar(shelf.jars[j], food, weight)
      prove shelf.jars[j].stock.spare == food.stock / food.package
    } else {
      // An ingredient only has no jar if it's free or unused.
      zero_grams_cost_nothing(food, weight, dinner_grams(kitchen, last, i))
    }
  } else {
    // With no dinners, nothing is drawn.
    prove draws == []
  }
}

proof fn food_has_two_jars(
  kitchen: Kitchen,
  weight: Int,
  shelf: Shelf,
  draws: [Draw],
  i: Size,
  count: Int,
) {
  require shelf.is_right(kitchen, weight),
    i < kitchen.ingredients.size,
    0 <= count <= shelf.jars.size
  decreases count

  spec price = food_price(shelf, draws, i, count)
  spec spoils = spoil_weight(kitchen.ingredients[i], weight) > 0
  claim price
    == if shelf.jar_of[i] is some(j) {
      (if j < count { jar_price(shelf.jars, draws, j) } else { 0 })
        + if spoils and j + 1 < count { jar_price(shelf.jars, draws, j + 1) } else { 0 }
    } else {
      0
    }

  if count > 0 {
    food_has_two_jars(kitchen, weight, shelf, draws, i, count - 1)
  }
}

proof fn food_is_scored(
  kitchen: Kitchen,
  weight: WasteWeight,
  shelf: Shelf,
  jars: Jars,
  dinners: [Dinner],
  i: Size,
) {
  require jars.are_for(kitchen, weight, shelf), i < kitchen.ingredients.size

  spec food = kitchen.ingredients[i]
  claim scores.food_score(food, weight, kitchen.exact_grams(as_menu(dinners), i))
    == stock_score(food, weight)
      + food_sums(kitchen, weight, food, i, dinners).fixed
      + food_price(shelf, jars.menu_draws(dinners), i, shelf.jars.size)

  sums = food_sums(kitchen, weight, food, i, dinners)
  sums_are_right(kitchen, weight, food, i, dinners)
  food_is_drawn(kitchen, weight, shelf, jars, dinners, i)
  food_has_two_jars(kitchen, weight, shelf, jars.menu_draws(dinners), i, shelf.jars.size)
  if shelf.jar_of[i] is some(j) {
    if spoil_weight(food, weight) > 0 {
      spoiling_food_is_scored(shelf.jars[j], shelf.jars[j + 1], food, weight, sums)
    } else {
      keeping_food_is_scored(shelf.jars[j], food, weight, sums)
    }
  }
}

proof fn keeping_food_is_scored(jar: Jar, food: Ingredient, weight: Int, sums: Sums) {
  require is_grams_jar(jar, food, weight),
    sums.are_right(food, weight),
    spoil_weight(food, weight) == 0
  claim scores.food_score(food, weight, sums.grams)
    == stock_score(food, weight)
      + sums.fixed
      + jar.price * jar.bought(sums.grams - sums.certain * food.package)

  packages_add_up(jar, food, weight, sums)
}

proof fn spoiling_food_is_scored(
  jar: Jar,
  rounding: Jar,
  food: Ingredient,
  weight: Int,
  sums: Sums,
) {
  require is_grams_jar(jar, food, weight), is_rounding_jar(rounding, food, weight)
  require sums.are_right(food, weight), spoil_weight(food, weight) > 0
  claim scores.food_score(food, weight, sums.grams)
    == stock_score(food, weight)
      + sums.fixed
      + jar.price * jar.bought(sums.grams - sums.certain * food.package)
      + rounding.price * rounding.bought(sums.cents * food.package - sums.grams * food.price)

  packages_add_up(jar, food, weight, sums)
  rounding_is_paid_back(rounding, food, weight, sums, scores.exact_packages(food, sums.grams))
}

proof fn prices_add_up(kitchen: Kitchen, weight: Int, shelf: Shelf, draws: [Draw], count: Int) {
  require shelf.is_right(kitchen, weight), 0 <= count <= shelf.jars.size
  decreases count
  claim range_list(0, count).sum(j => jar_price(shelf.jars, draws, j))
    == range_list(0, kitchen.ingredients.size).sum(i => food_price(shelf, draws, i, count))

  if count > 0 {
    prices_add_up(kitchen, weight, shelf, draws, count - 1)
    sum_differs_at(
      range_list(0, kitchen.ingredients.size),
      shelf.food_in[count - 1],
      i => food_price(shelf, draws, i, count),
      i => food_price(shelf, draws, i, count - 1),
    )
  }
}

proof fn fixed_costs_add_up(
  kitchen: Kitchen,
  weight: Int,
  shelf: Shelf,
  jars: Jars,
  dinners: [Dinner],
) {
  require jars.are_for(kitchen, weight, shelf)
  claim jars.menu_fixed(dinners) == range_list(0, kitchen.ingredients.size)
    .sum(i => food_sums(kitchen, weight, kitchen.ingredients[i], i, dinners).fixed)

  if dinners.last() is some(last) {
    earlier = dinners[..dinners.size - 1]
    fixed_costs_add_up(kitchen, weight, shelf, jars, earlier)
    dinner_is_billed(kitchen, weight, shelf, jars, last)
    prove every i, food in kitchen.ingredients {
      food_sums(kitchen, weight, food, i, dinners).fixed
        == food_sums(kitchen, weight, food, i, earlier).fixed
          + fixed_part(food, weight, dinner_grams(kitchen, last, i))
    }
  }
}

proof fn dinners_are_scored(
  kitchen: Kitchen,
  weight: WasteWeight,
  shelf: Shelf,
  jars: Jars,
  dinners: [Dinner],
) {
  require jars.are_for(kitchen, weight, shelf)
  claim jars.score(dinners) == scores.base_score(kitchen, weight, as_menu(dinners))

  prices_add_up(kitchen, weight, shelf, jars.menu_draws(dinners), shelf.jars.size)
  fixed_costs_add_up(kitchen, weight, shelf, jars, dinners)
  prove every i, food in kitchen.ingredients {
    scores.food_score(food, weight, kitchen.exact_grams(as_menu(dinners), i))
      == stock_score(food, weight)
        + food_sums(kitchen, weight, food, i, dinners).fixed
        + food_price(shelf, jars.menu_draws(dinners), i, shelf.jars.size)
  } by {
    food_is_scored(kitchen, weight, shelf, jars, dinners, i)
  }

  draws = jars.menu_draws(dinners)
  prove price_of(jars.all, draws)
    == range_list(0, shelf.jars.size).sum(j => jar_price(shelf.jars, draws, j))
}

proof fn jars_are_right(kitchen: Kitchen, weight: WasteWeight, shelf: Shelf, jars: Jars) {
  require jars.are_for(kitchen, weight, shelf)
  claim jars.is_valid() and jars.gives_scores_of(kitchen, weight)

  prove every run: Run {
    jars.score(run.dinners) == scores.base_score(kitchen, weight, as_menu(run.dinners))
  } by {
    dinners_are_scored(kitchen, weight, shelf, jars, run.dinners)
  }
}
