// Why the orders that are passed over can't score less than the one that's found.
part of orders

spec fn has_order_within(kitchen: Kitchen, weight: Int, dinners: [Size], limit: Int) -> Bool {
  any order: Menu {
    is_order_of(kitchen, dinners, order) and week_penalty(kitchen, weight, order) <= limit
  }
}

// The first limit from `from` on that some order is within. It's beyond any Int if none fits.
spec fn first_limit(kitchen: Kitchen, weight: Int, dinners: [Size], from: Int) -> Int {
  opaque

  claim result >= from and (result >= 1 << 64 or has_order_within(kitchen, weight, dinners, result))
  claim result == from or not has_order_within(kitchen, weight, dinners, result - 1)
  decreases (1 << 64) - from

  if from >= 1 << 64 or has_order_within(kitchen, weight, dinners, from) { return from }
  first_limit(kitchen, weight, dinners, from + 1)
}

// The penalty of the dinners' best order.
pub spec fn best_penalty(kitchen: Kitchen, weight: Int, dinners: [Size]) -> Int {
  claim result >= 0

  if kitchen.ages() { first_limit(kitchen, weight, dinners, 0) } else { 0 }
}

pub proof fn best_is_least(kitchen: Kitchen, weight: WasteWeight, dinners: [Size], order: Menu) {
  require is_order_of(kitchen, dinners, order)
  claim base_score(kitchen, weight, dinners) + best_penalty(kitchen, weight, dinners)
    <= week_score(kitchen, weight, order)

  scores.score_is_base_and_penalty(kitchen, weight, order)
  base_is_the_same(kitchen, weight, dinners, order)
}

pub proof fn order_is_a_permutation(kitchen: Kitchen, dinners: [Size], order: [Size]) {
  require is_order_of(kitchen, dinners, order)
  claim is_permutation(order, dinners) and every dinner in dinners { order.has(dinner) }

  pigeonhole(order, dinner => dinner, dinners)
  prove every dinner in order + dinners { order.count_of(dinner) == 1 == dinners.count_of(dinner) }
}

proof fn base_is_the_same(kitchen: Kitchen, weight: Int, dinners: [Size], order: [Size]) {
  require is_order_of(kitchen, dinners, order)
  claim base_score(kitchen, weight, order) == base_score(kitchen, weight, dinners)

  order_is_a_permutation(kitchen, dinners, order)
  prove every i in 0..kitchen.ingredients.size {
    kitchen.exact_grams(order, i) == kitchen.exact_grams(dinners, i)
  }
}

// An ingredient's penalty, if each night uses these grams.
spec fn penalty_of(food: Ingredient, weight: Int, used: [Int]) -> Int {
  food_penalty(food, weight, used.sum(), exact_gone(food, used))
}

spec fn Need.is_for(self, kitchen: Kitchen, dinners: [Size]) -> Bool {
  @ingredient < kitchen.ingredients.size
    and dinners.size <= max_nights
    and every at, grams in @grams {
      grams == if at < dinners.size { kitchen.exact_grams([dinners[at]], @ingredient) } else { 0 }
    }
}

// `used` has the totals that it would with the same amounts on any nights, and nothing on the rest.
spec fn Need.is_like(self, food: Ingredient, used: [Int]) -> Bool {
  opaque
  fridge.are_grams(used)
    and used.sum() == @grams.sum()
    and used.count(grams => grams > 0) == @grams.count(grams => grams > 0)
    and (food.stock > 0
      or used.sum(grams => fridge.exact_end(food, grams))
        == as_ints(@grams).sum(grams => fridge.exact_end(food, grams)))
}

proof fn need_is_like(kitchen: Kitchen, weight: Int, dinners: [Size], order: [Size], need: Need) {
  spec used = kitchen.nightly_grams(order, need.ingredient)

  require is_order_of(kitchen, dinners, order), need.is_for(kitchen, dinners)

  claim need.is_like(kitchen.ingredients[need.ingredient], used) and used.sum() == need.grams.sum()
  claim penalty_for(kitchen, weight, order, need.ingredient)
    == penalty_of(kitchen.ingredients[need.ingredient], weight, used)

  food = kitchen.ingredients[need.ingredient]
  kitchen.week_adds_up(order, need.ingredient)
  sums_are_alike(kitchen, dinners, order, need, grams => grams)
  sums_are_alike(kitchen, dinners, order, need, grams => Int(grams > 0))
  if food.stock == 0 {
    sums_are_alike(kitchen, dinners, order, need, grams => fridge.exact_end(food, grams))
  }
}

proof fn sums_are_alike(
  kitchen: Kitchen,
  dinners: [Size],
  order: [Size],
  need: Need,
  f: fn(Int) -> Int,
) {
  require is_order_of(kitchen, dinners, order), need.is_for(kitchen, dinners), f(0) == 0
  claim kitchen.nightly_grams(order, need.ingredient).sum(f) == as_ints(need.grams).sum(f)

  all = as_ints(need.grams)
  kitchen.nights_add_up(order, need.ingredient, kitchen.nights.size, f)
  order_is_a_permutation(kitchen, dinners, order)
  prove kitchen.nightly_grams(order, need.ingredient).sum(f)
    == order.sum(dinner => f(kitchen.exact_grams([dinner], need.ingredient)))
  prove order.sum(dinner => f(kitchen.exact_grams([dinner], need.ingredient)))
    == dinners.sum(dinner => f(kitchen.exact_grams([dinner], need.ingredient)))
  prove all[..dinners.size] == dinners.map(dinner => kitchen.exact_grams([dinner], need.ingredient))
  sum_bounds(all[dinners.size..], f, 0, 0)
}

proof fn own_packages_fix_it(food: Ingredient, weight: WasteWeight, need: Need, used: [Int]) {
  spec most = as_ints(need.grams).sum(grams => fridge.exact_end(food, grams))

  require need.is_like(food, used), food.stock == 0

  claim if most - need.grams.sum() < food.package { penalty_of(food, weight, used) == 0 }
  claim if food.lasts == 0 {
    penalty_of(food, weight, used) == food_penalty(food, weight, need.grams.sum(), most)
  }

  fridge.own_packages_are_most(food, used)
  fridge.gone_grows(food, used, 0)
  fridge.ends_are_in_order(food, most, used.sum())
  scores.penalty_is_by_package(food, weight, used.sum(), used.sum())
  scores.penalty_grows(food, weight, used.sum(), used.sum(), exact_gone(food, used))
  scores.penalty_grows(food, weight, used.sum(), exact_gone(food, used), most)
}

proof fn few_dinners_share(food: Ingredient, weight: WasteWeight, need: Need, used: [Int]) {
  spec dinners = need.grams.count(grams => grams > 0)
  spec more = (dinners - 1) / (food.life() + 1)
  spec least = fridge.exact_end(food, 1) + more * food.package

  require need.is_like(food, used)

  claim penalty_of(food, weight, used) >= 0
  claim if dinners > food.life() + 1 {
    food_penalty(food, weight, need.grams.sum(), least) <= penalty_of(food, weight, used)
  }

  fridge.gone_grows(food, used, 0)
  if food.lasts is some(days) and dinners > days + 1 {
    cooked = fridge.exact_cooked(food, used)
    fridge.packages_serve_few(food, days, used, more)
    scores.penalty_is_by_package(food, weight, used.sum(), cooked)
    scores.penalty_grows(food, weight, used.sum(), least, fridge.exact_end(food, cooked))
    scores.penalty_grows(food, weight, used.sum(), cooked, exact_gone(food, used))
  }
}

// Each need is where its ingredient's place says.
spec fn are_placed(needs: [Need], places: [Size]) -> Bool {
  every at, need in needs {
    need.ingredient < places.size and places[need.ingredient] == at
  }
}

spec fn is_listed(needs: [Need], places: [Size], i: Int) -> Bool {
  0 <= i < places.size and places[i] < needs.size and needs[places[i]].ingredient == i
}

spec fn listed_grams(needs: [Need], places: [Size], i: Int, at: Int) -> Int {
  if is_listed(needs, places, i) and 0 <= at < max_nights { needs[places[i]].grams[at] } else { 0 }
}

// The needs hold all that ages in these dinners, and in these portions of the next.
spec fn has_listed(
  kitchen: Kitchen,
  dinners: [Size],
  portions: [Portion],
  needs: [Need],
  places: [Size],
) -> Bool {
  every i, food in kitchen.ingredients {
    every at in 0..max_nights {
      not food.ages()
        or listed_grams(needs, places, i, at)
          == if at < dinners.size {
            kitchen.exact_grams([dinners[at]], i)
          } else if at == dinners.size {
            portions.sum(portion => if portion.ingredient == i { portion.grams } else { 0 })
          } else {
            0
          }
    }
  }
}

// There's one need for each ingredient that ages and is used.
spec fn are_needs(kitchen: Kitchen, dinners: [Size], needs: [Need]) -> Bool {
  (every need in needs { need.is_for(kitchen, dinners) })
    and needs.all_distinct(need => need.ingredient)
    and every i, food in kitchen.ingredients {
      not food.ages()
        or kitchen.exact_grams(dinners, i) == 0
        or needs.any(need => need.ingredient == i)
    }
}

proof fn needs_are_listed(kitchen: Kitchen, dinners: [Size], needs: [Need], places: [Size]) {
  require dinners.size <= max_nights,
    places.size == kitchen.ingredients.size,
    are_placed(needs, places)
  require has_listed(kitchen, dinners, [], needs, places)
  require every need in needs { kitchen.ingredients[need.ingredient].ages() }
  claim are_needs(kitchen, dinners, needs)
}

spec fn penalties(kitchen: Kitchen, weight: Int, order: [Size], needs: [Need]) -> Int {
  needs.sum(need => penalty_for(kitchen, weight, order, need.ingredient))
}

proof fn needs_are_all(
  kitchen: Kitchen,
  weight: WasteWeight,
  dinners: [Size],
  order: [Size],
  needs: [Need],
) {
  require is_order_of(kitchen, dinners, order), are_needs(kitchen, dinners, needs)
  claim week_penalty(kitchen, weight, order) == penalties(kitchen, weight, order, needs)

  prove every i in 0..kitchen.ingredients.size {
    if not needs.any(need => need.ingredient == i) { penalty_for(kitchen, weight, order, i) == 0 }
  } by {
    scores.penalty_is_zero(kitchen, weight, order, i)
  }

  sum_by_key(
    needs,
    need => need.ingredient,
    kitchen.ingredients.size,
    i => penalty_for(kitchen, weight, order, i),
  )
}

// Any order's penalty is the fixed one and those of the needs.
spec fn Puzzle.is_right(self) -> Bool {
  @dinners.size == @kitchen.dinner_count()
    and (every need in @needs { need.is_for(@kitchen, @dinners) })
    and every order: Menu {
      if is_order_of(@kitchen, @dinners, order) {
        week_penalty(@kitchen, @weight, order)
          == @fixed + penalties(@kitchen, @weight, order, @needs)
      }
    }
}

spec fn Puzzle.is_unavoidable(self, need: Need, least: Int) -> Bool {
  every order: Menu {
    if is_order_of(@kitchen, @dinners, order) {
      least <= penalty_for(@kitchen, @weight, order, need.ingredient)
    }
  }
}

// The penalty is that for what has been thrown out, unless more than that is unavoidable.
spec fn Puzzle.has_reached(
  self,
  need: Need,
  start: [Size],
  night: Int,
  progress: Progress,
) -> Bool {
  opaque
  food = @kitchen.ingredients.get(need.ingredient) else return false
  used = @kitchen.nightly_grams(start, need.ingredient).slice(0, night) else return false
  so_far = food_penalty(food, @weight, need.grams.sum(), need.grams.sum() + progress.thrown)
  progress.fridge.is_right(food)
    and progress.fridge.used == used
    and progress.fridge.gone == exact_gone(food, used) == used.sum() + progress.thrown
    and (progress.penalty == so_far
      or progress.penalty > so_far and @is_unavoidable(need, progress.penalty))
}

// The nights before `night` have passed, and `start` has their dinners.
spec fn Puzzle.is_at(self, start: [Size], night: Int, progress: [Progress]) -> Bool {
  0 <= night <= @kitchen.nights.size
    and start.size == @kitchen.dinners_before(night)
    and progress.size == @needs.size
    and every i, need in @needs { @has_reached(need, start, night, progress[i]) }
}

// `night` comes next, and `at` is one of the dinners unless we're out then.
spec fn Puzzle.is_next(self, start: [Size], night: Size, at: Size?) -> Bool {
  night < @kitchen.nights.size
    and start.size == @kitchen.dinners_before(night)
    and (at is none) == (@kitchen.nights[night].minutes is none)
    and if at is some(dinner) { dinner < @dinners.size }
}

spec fn Puzzle.extended(self, start: [Size], at: Size?) -> [Size] {
  if at is some(i) and @dinners.get(i) is some(dinner) { start + [dinner] } else { start }
}

spec fn Puzzle.so_far(self, progress: [Progress]) -> Int {
  @fixed + progress.sum(each => each.penalty)
}

// Every order that begins with `start` has a penalty over the limit.
spec fn Puzzle.rules_out(self, start: [Size], limit: Int) -> Bool {
  every order: Menu {
    if is_order_of(@kitchen, @dinners, order) and start.is_prefix_of(order) {
      week_penalty(@kitchen, @weight, order) > limit
    }
  }
}

spec fn Puzzle.has_best(self, attempt: Attempt) -> Bool {
  if attempt.best is some(best) {
    is_order_of(@kitchen, @dinners, best.dinners)
      and best.penalty == week_penalty(@kitchen, @weight, best.dinners) == attempt.limit + 1
  }
}

// The limit only falls when a better order is found.
spec fn Attempt.goes_on(self, was: Attempt) -> Bool {
  @limit == was.limit and @best == was.best or @limit < was.limit and @best is not none
}

proof fn need_only_grows(
  puzzle: Puzzle,
  need: Need,
  start: [Size],
  night: Size,
  progress: Progress,
  order: Menu,
) {
  spec whole = penalty_for(puzzle.kitchen, puzzle.weight, order, need.ingredient)

  require need.is_for(puzzle.kitchen, puzzle.dinners),
    puzzle.has_reached(need, start, night, progress)
  require start.size == puzzle.kitchen.dinners_before(night)
  require is_order_of(puzzle.kitchen, puzzle.dinners, order), start.is_prefix_of(order)

  claim progress.penalty <= whole
    and (night < puzzle.kitchen.nights.size or progress.penalty == whole)

  food = puzzle.kitchen.ingredients[need.ingredient]
  used = puzzle.kitchen.nightly_grams(order, need.ingredient)
  need_is_like(puzzle.kitchen, puzzle.weight, puzzle.dinners, order, need)
  puzzle.kitchen.starts_alike(start, order, need.ingredient, night)
  fridge.gone_grows(food, used, night)
  scores.penalty_grows(
    food,
    puzzle.weight,
    used.sum(),
    used.sum() + progress.thrown,
    exact_gone(food, used),
  )
}

proof fn order_only_grows(
  puzzle: Puzzle,
  start: [Size],
  night: Size,
  progress: [Progress],
  order: Menu,
  count: Size,
) {
  spec so_far = progress[..count].sum(each => each.penalty)
  spec whole = penalties(puzzle.kitchen, puzzle.weight, order, puzzle.needs[..count])

  require puzzle.is_at(start, night, progress), count <= progress.size
  require every need in puzzle.needs { need.is_for(puzzle.kitchen, puzzle.dinners) }
  require is_order_of(puzzle.kitchen, puzzle.dinners, order), start.is_prefix_of(order)

  claim so_far <= whole and (night < puzzle.kitchen.nights.size or so_far == whole)

  decreases count

  if count > 0 {
    order_only_grows(puzzle, start, night, progress, order, count - 1)
    need_only_grows(puzzle, puzzle.needs[count - 1], start, night, progress[count - 1], order)
  }
}

proof fn penalty_only_grows(puzzle: Puzzle, start: Menu, night: Size, progress: [Progress]) {
  require puzzle.is_right(), puzzle.is_at(start, night, progress)
  claim puzzle.rules_out(start, puzzle.so_far(progress) - 1)
  claim if night == puzzle.kitchen.nights.size
      and is_order_of(puzzle.kitchen, puzzle.dinners, start) {
    week_penalty(puzzle.kitchen, puzzle.weight, start) == puzzle.so_far(progress)
  }

  prove every order: Menu {
    if is_order_of(puzzle.kitchen, puzzle.dinners, order) and start.is_prefix_of(order) {
      week_penalty(puzzle.kitchen, puzzle.weight, order) >= puzzle.so_far(progress)
    }
  } by {
    order_only_grows(puzzle, start, night, progress, order, progress.size)
  }

  if is_order_of(puzzle.kitchen, puzzle.dinners, start) {
    order_only_grows(puzzle, start, night, progress, start, progress.size)
  }
}

proof fn every_next_is_ruled_out(puzzle: Puzzle, start: [Size], limit: Int) {
  require start.size != puzzle.dinners.size
  require every dinner in puzzle.dinners {
    not is_start_of(puzzle.kitchen, puzzle.dinners, start + [dinner])
      or puzzle.rules_out(start + [dinner], limit)
  }

  claim puzzle.rules_out(start, limit)

  prove every order: Menu {
    if is_order_of(puzzle.kitchen, puzzle.dinners, order) and start.is_prefix_of(order) {
      week_penalty(puzzle.kitchen, puzzle.weight, order) > limit
    }
  }
}

proof fn best_is_found(puzzle: Puzzle, attempt: Attempt) {
  spec kitchen = puzzle.kitchen
  spec least = best_penalty(kitchen, puzzle.weight, puzzle.dinners)

  require puzzle.has_best(attempt), puzzle.rules_out([], attempt.limit)

  claim if kitchen.ages() { least > attempt.limit }
  claim if attempt.best is some(best) {
    best.penalty == least and is_best_order(kitchen, puzzle.weight, best.dinners)
  }

  if attempt.best is some(best) {
    scores.score_is_base_and_penalty(kitchen, puzzle.weight, best.dinners)
    if not kitchen.ages() {
      needs_are_all(kitchen, puzzle.weight, puzzle.dinners, best.dinners, [])
    }

    prove every order: Menu {
      if is_order_of(kitchen, best.dinners, order) {
        week_score(kitchen, puzzle.weight, best.dinners)
          <= week_score(kitchen, puzzle.weight, order)
      }
    } by {
      scores.score_is_base_and_penalty(kitchen, puzzle.weight, order)
      base_is_the_same(kitchen, puzzle.weight, best.dinners, order)
    }
  }
}
