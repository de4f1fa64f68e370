// Finds the order of a week's dinners that scores least.
//
// Waste is all that's in the house and isn't used, whether it's thrown out or left. So the order
// only matters where food that's thrown out has to be replaced. Each package that's bought for that
// adds its price to the spend and to the waste, and we call what they add to the score
// the *penalty*.
part proofs/orders

import ./floors { Floors }
import ./fridge { Fridge, as_ints, exact_gone }
import ./kitchen { Ingredient, Kitchen, Menu, Portion, max_nights }
import ./ledger
import ./scores { WasteWeight, base_score, food_penalty, penalty_for, week_penalty, week_score }
import ./sums { sum_by_key }
import ./weeks

// `start` puts some of these dinners on the first nights, none twice, and each has the time it
// needs.
spec fn is_start_of(kitchen: Kitchen, dinners: [Size], start: [Size]) -> Bool {
  start.size <= kitchen.dinner_count() and every at, dinner in start {
    dinners.has(dinner)
      and not start[..at].has(dinner)
      and dinner < kitchen.recipes.size
      and kitchen.recipes[dinner].minutes <= kitchen.cooking_times()[at]
  }
}

// `order` is an order of these dinners that fits the nights.
pub spec fn is_order_of(kitchen: Kitchen, dinners: [Size], order: [Size]) -> Bool {
  order.size == dinners.size and is_start_of(kitchen, dinners, order)
}

// No other order of these dinners that fits the nights scores less.
pub spec fn is_best_order(kitchen: Kitchen, weight: Int, dinners: [Size]) -> Bool {
  opaque
  every order: Menu {
    if is_order_of(kitchen, dinners, order) {
      week_score(kitchen, weight, dinners) <= week_score(kitchen, weight, order)
    }
  }
}

pub data Order { dinners: Menu, penalty: Int }

// The grams of an ingredient that each of a week's dinners uses.
type Need { ingredient: Size, grams: [Size; max_nights] }

// An ingredient's fridge after the nights so far, what has been thrown out of it, and the least
// that its penalty can now be.
type Progress { fridge: Fridge, thrown: Size, penalty: Int }

// Returns the penalty for an ingredient, if the week uses and throws out these grams of it.
fn penalty(food: Ingredient, weight: WasteWeight, used: Size, thrown: Size) -> Int {
  claim result == food_penalty(food, weight, used, used + thrown)

  more = ledger.packages_needed(food, food.stock, used + thrown)
    - ledger.packages_needed(food, food.stock, used)
  more * scores.package_score(food, weight)
}

// Returns an ingredient's penalty, if it's easy to see that every order has the same.
fn fixed_penalty(food: Ingredient, weight: WasteWeight, need: Need) -> Int? {
  claim every used: List<Int> {
    if result is some(amount) and need.is_like(food, used) {
      amount == penalty_of(food, weight, used)
    }
  } by {
    if food.stock == 0 and need.is_like(food, used) {
      own_packages_fix_it(food, weight, need, used)
    }
  }

  if food.stock > 0 { return none }

  // At worst each dinner opens its own packages, as it must if they only last for that night.
  used = need.grams.sum()
  most_gone = need.grams.sum(grams => {
    if grams <= food.package { Int(grams > 0) * food.package } else { grams.round_up(food.package) }
  })

  prove most_gone == as_ints(need.grams).sum(grams => fridge.exact_end(food, grams))
  if most_gone - used < food.package { return 0 }
  if food.life() == 0 { penalty(food, weight, used, most_gone - used) } else { none }
}

// Returns a penalty that no order can get below. A package only serves so many dinners before it
// goes off, and without this, all the orders would have to be tried to find that out.
//
// floors.stet doesn't replace this. It only watches a few foods, and only turns away whole weeks.
// This covers each food of the week, and helps to cut short the orders of a week that gets through.
fn least_penalty(food: Ingredient, weight: WasteWeight, need: Need) -> Int {
  claim result >= 0
  claim every used: List<Int> {
    if need.is_like(food, used) { result <= penalty_of(food, weight, used) }
  } by {
    if need.is_like(food, used) { few_dinners_share(food, weight, need, used) }
  }

  dinners = need.grams.count(grams => grams > 0)
  if dinners <= food.life() + 1 { return 0 }
  least_gone = fridge.package_end(food, 1) + (dinners - 1) / (food.life() + 1) * food.package
  used = need.grams.sum()
  if least_gone > used { penalty(food, weight, used, least_gone - used) } else { 0 }
}

// Puts weeks of one kitchen in order.
pub type Orders {
  pub readonly kitchen: read Kitchen,
  pub readonly weight: WasteWeight,
  pub readonly matter: Bool,  // If nothing has a last night, no order has a penalty.
  pub readonly dinner_count: Size,
  floors: Floors,
  places: List<Size>,  // for each ingredient, where it was last in a list of needs
}
  claim @matter == @kitchen.ages() and @dinner_count == @kitchen.dinner_count()
  claim @floors.kitchen == @kitchen and @floors.weight == @weight

pub fn Orders.new(kitchen: Kitchen, weight: WasteWeight) -> Orders {
  Orders {
    kitchen,
    weight,
    matter: kitchen.ages(),
    dinner_count: kitchen.dinner_count(),
    places: [],
    floors: Floors(kitchen, weight),
  }
}

inline fn add_portion(edit needs: List<Need>, edit places: [Size], at: Size, portion: Portion) {
  proved require are_placed(needs, places)
  claim are_placed(needs, places)
  claim every need in needs {
    need.ingredient == portion.ingredient or is_listed(old needs, old places, need.ingredient)
  }

  claim every i in 0..places.size {
    every other in 0..max_nights {
      listed_grams(needs, places, i, other)
        == listed_grams(old needs, old places, i, other)
          + if i == portion.ingredient and other == at { portion.grams } else { 0 }
    }
  }

  edit place = places[portion.ingredient]
  if place >= needs.size or needs[place].ingredient != portion.ingredient {
    place = needs.size
    needs.push(Need { ingredient: portion.ingredient, grams: [0; max_nights] })
  }

  needs[place].grams[at] += portion.grams
}

// Lists what the dinners use of the ingredients that age. `places` is scratch space.
fn list_needs(kitchen: Kitchen, dinners: [Size], edit places: [Size]) -> List<Need> {
  require dinners.size <= max_nights and places.size == kitchen.ingredients.size
  claim are_needs(kitchen, dinners, result)

  var needs = List<Need>()
  needs.reserve(dinners.sum(dinner => kitchen.recipes[dinner].portions.size))
  for at, dinner in dinners {
    invariant has_listed(kitchen, dinners[..at], [], needs, places)

    portions = kitchen.recipes[dinner].portions
    for p, portion in portions {
      invariant are_placed(needs, places)
        and every need in needs { kitchen.ingredients[need.ingredient].ages() }
      invariant has_listed(kitchen, dinners[..at], portions[..p], needs, places)

      if kitchen.ingredients[portion.ingredient].ages() {
        add_portion(edit needs, edit places, at, portion)
      }
    }
  }

  proof needs_are_listed(kitchen, dinners, needs, places)
  needs
}

// A week's dinners, with the needs whose penalty depends on their order, and the others' penalty.
type Puzzle {
  kitchen: read Kitchen,
  weight: WasteWeight,
  dinners: [Size],
  needs: List<Need>,
  fixed: Int,
}

fn Puzzle.new(kitchen: Kitchen, weight: WasteWeight, dinners: [Size], needs: [Need]) -> Puzzle {
  proved require are_needs(kitchen, dinners, needs) and dinners.size == kitchen.dinner_count()
  claim result.is_right()
    and result.kitchen == kitchen
    and result.weight == weight
    and result.dinners == dinners

  var kept = List<Need>(), fixed = 0
  kept.reserve(needs.size)
  for at, need in needs {
    invariant every order: Menu {
      if is_order_of(kitchen, dinners, order) {
        fixed + penalties(kitchen, weight, order, kept)
          == penalties(kitchen, weight, order, needs[..at])
      }
    }

    found = fixed_penalty(kitchen.ingredients[need.ingredient], weight, need)
    prove every order: Menu {
      if is_order_of(kitchen, dinners, order) and found is some(amount) {
        amount == penalty_for(kitchen, weight, order, need.ingredient)
      }
    } by {
      if is_order_of(kitchen, dinners, order) {
        need_is_like(kitchen, weight, dinners, order, need)
      }
    }

    match found {
      some(amount) => fixed += amount
      none => kept.push(need)
    }
  }

  prove every order: Menu {
    if is_order_of(kitchen, dinners, order) {
      week_penalty(kitchen, weight, order) == penalties(kitchen, weight, order, needs)
    }
  } by {
    needs_are_all(kitchen, weight, dinners, order, needs)
  }

  Puzzle { kitchen, weight, dinners, needs: kept, fixed }
}

// Returns how things stand before the first night.
fn Puzzle.begin(self, need: Need) -> Progress {
  proved require need.is_for(@kitchen, @dinners)
  claim @has_reached(need, [], 0, result)

  food = @kitchen.ingredients[need.ingredient]
  least = least_penalty(food, @weight, need)
  prove every order: Menu {
    if is_order_of(@kitchen, @dinners, order) {
      least <= penalty_for(@kitchen, @weight, order, need.ingredient)
    }
  } by {
    need_is_like(@kitchen, @weight, @dinners, order, need)
  }

  Progress { fridge: Fridge(food), thrown: 0, penalty: least }
}

// Goes through the night after those of `start`, with the dinner at `at`, or none if we're out.
inline fn Puzzle.advance(
  self,
  need: Need,
  before: Progress,
  start: ProofOnly<Menu>,
  night: Size,
  at: Size?,
) -> Progress {
  proved require need.is_for(@kitchen, @dinners)
    and @has_reached(need, start, night, before)
    and @is_next(start, night, at)
  claim @has_reached(need, @extended(start, at), night + 1, result)

  food = @kitchen.ingredients[need.ingredient]
  grams = if at is some(dinner) { need.grams[dinner] } else { 0 }
  var now = Progress { ..before, fridge: before.fridge.after(food, night, grams) }
  proof @kitchen.starts_alike(start, @extended(start, at), need.ingredient, night)
  prove now.fridge.used
    == @kitchen.nightly_grams(@extended(start, at), need.ingredient)[..night + 1]
  if now.fridge.gone > before.fridge.gone + grams {
    now.thrown += now.fridge.gone - before.fridge.gone - grams
    used = need.grams.sum()
    proof scores.penalty_grows(food, @weight, used, used + before.thrown, used + now.thrown)
    now.penalty = max(now.penalty, penalty(food, @weight, used, now.thrown))
  }

  now
}

// The same for every need. Returns the penalty so far.
fn Puzzle.advance_all(
  self,
  before: [Progress],
  start: ProofOnly<Menu>,
  night: Size,
  at: Size?,
  edit after: [Progress],
) -> Int {
  proved require @is_right()
    and @is_at(start, night, before)
    and @is_next(start, night, at)
    and after.size == before.size
  claim @is_at(@extended(start, at), night + 1, after) and result == @so_far(after)

  var total = @fixed
  for i, need in @needs {
    // The needs so far have moved on by a night.
    invariant every k in 0..i {
      @has_reached(@needs[k], @extended(start, at), night + 1, after[k])
    }

    after[i] = @advance(need, before[i], start, night, at)
    total += after[i].penalty
  }

  total
}

// The start of an order, the best whole one so far, and the highest penalty that's still wanted.
type Attempt { start: Menu, best: Order?, limit: Int }

// Tries each way to finish the order from `night` on. Later nights can only add to the penalty.
fn Puzzle.complete(self, night: Size, progress: [Progress], so_far: Int, edit attempt: Attempt) {
  spec start = (old attempt).start
  proved require @is_right()
    and @is_at(attempt.start, night, progress)
    and so_far == @so_far(progress)
  proved require is_start_of(@kitchen, @dinners, attempt.start) and @has_best(attempt)
  claim attempt.start == start and @has_best(attempt) and attempt.goes_on(old attempt)
  claim @rules_out(start, attempt.limit)

  proof penalty_only_grows(self, start, night, progress)
  if so_far > attempt.limit { return }
  if night == @kitchen.nights.size {
    (attempt.best, attempt.limit) = (Order { dinners: attempt.start, penalty: so_far }, so_far - 1)
    return
  }

  proof @kitchen.dinners_go_on(night)
  var next = copy progress
  minutes = @kitchen.nights[night].minutes else {
    // Food ages while we're out.
    total = @advance_all(progress, proof_only(start), night, none, edit next)
    return @complete(night + 1, next, total, edit attempt)
  }

  for at, dinner in @dinners {
    invariant attempt.start == start and @has_best(attempt) and attempt.goes_on(old attempt)
    invariant every k in 0..at {
      not is_start_of(@kitchen, @dinners, start + [@dinners[k]])
        or @rules_out(start + [@dinners[k]], attempt.limit)
    }

    if attempt.start.has(dinner) or not weeks.fits(@kitchen.recipes[dinner], minutes) { continue }
    total = @advance_all(progress, proof_only(start), night, at, edit next)
    attempt.start.push(dinner)
    @complete(night + 1, next, total, edit attempt)
    _ = attempt.start.pop()
    if so_far > attempt.limit { return }
  }

  proof every_next_is_ruled_out(self, start, attempt.limit)
}

// Returns the best order that fits the nights, unless its penalty is over the limit. If the dinners
// are in a best order already, they stay in it.
pub fn Orders.best(edit self, dinners: [Size], limit: Int) -> Order? {
  require dinners.size == @dinner_count
  claim @kitchen == old @kitchen and @weight == old @weight
  claim if result is some(order) {
    is_order_of(@kitchen, dinners, order.dinners)
      and is_best_order(@kitchen, @weight, order.dinners)
      and order.penalty == week_penalty(@kitchen, @weight, order.dinners)
      and order.penalty == best_penalty(@kitchen, @weight, dinners) <= limit
  }

  claim if result is none and @matter { best_penalty(@kitchen, @weight, dinners) > limit }

  if @floors.rule_out(dinners, limit) { return none }
  if @matter { @places.grow_to(@kitchen.ingredients.size, 0) }
  needs = if @matter { list_needs(@kitchen, dinners, edit @places) } else { [] }
  puzzle = Puzzle(@kitchen, @weight, dinners, needs)
  progress = puzzle.needs.map(need => puzzle.begin(need))
  var attempt = Attempt { start: [], best: none, limit }
  puzzle.complete(0, progress, puzzle.fixed + progress.sum(each => each.penalty), edit attempt)
  proof best_is_found(puzzle, attempt)
  attempt.best
}
