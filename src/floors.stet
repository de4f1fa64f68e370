// Rules out a week whose penalty is too high in any order, without trying the orders.
//
// If even the best weeks have a penalty, millions of pairings have a base score that's low enough.
// That's nearly always down to a few foods, which have dated stock or are in most recipes. Those
// are *watched*, and what they're sure to add is a *floor* under the penalty.
//
// `least_penalty` in orders.stet is a bound too, but is no help with so many pairings. It needs
// each week's foods to be listed first, and it knows nothing of dates or nights out.
part proofs/floors

import cpu/simd512
import ./fridge { Fridge, exact_gone }
import ./kitchen { Grams, Ingredient, Kitchen, Menu, max_grams, max_nights }
import ./ledger { packages_needed }
import ./orders { is_order_of }
import ./scores { WasteWeight, exact_packages, penalty_for, week_penalty }
import ./sums { sum_by_key }
import ./tolls { Amounts, Deadline, Tolls, grams_on, is_in_time, is_route }
import ./weeks

// Each one takes time in every week, whether or not that uses it.
const max_watched = 32

// A short-lived food is watched if at least this share of the allowed recipes use it. With fewer,
// good weeks can do without it, or use it on nights that are close together.
const staple_percent = 50

// Dated stock is free until it goes off, so the best base scores seek out even the few recipes that
// use it. It's watched if at least this share do.
const dated_percent = 1

// If a package adds more than this to a score, its tolls might wrap, and so be of no use.
const max_price = 1 << 24

// Returns the fewest packages to buy, if so many more dinners use `grams` each, from `night` on.
// It's none if we cook on too few nights.
fn fewest_packages(
  kitchen: Kitchen,
  food: Ingredient,
  grams: Size,
  before: Fridge,
  night: Size,
  dinners: Size,
) -> Size? {
  proved require before.is_right(food) and night == before.used.size <= kitchen.nights.size
  proved require before.gone == exact_gone(food, before.used)
  claim every used: List<Int> {
    if goes_on_from(kitchen, before.used, grams, dinners, used) {
      result is some(packages) and packages <= exact_packages(food, exact_gone(food, used))
    }
  } by {
    if goes_on_from(kitchen, before.used, grams, dinners, used) {
      next_night_is_tried(kitchen, food, before.used, grams, dinners, used)
    }
  }

  if night == kitchen.nights.size {
    return if dinners == 0 { packages_needed(food, food.stock, before.gone) } else { none }
  }

  without = fewest_packages(kitchen, food, grams, before.after(food, night, 0), night + 1, dinners)
  if dinners == 0 or kitchen.nights[night].is_out() { return without }
  after = before.after(food, night, grams)
  tonight = fewest_packages(kitchen, food, grams, after, night + 1, dinners - 1) else return without
  min(tonight, without else tonight)
}

// `grams` of the stock can only be used by the week's first `dinners`.
type Date { grams: Grams, dinners: Size }

// Returns roughly the grams that each dinner would have to use to finish the stock in time. One is
// added because a date may come before any dinner.
fn Date.urgency(self) -> Int { @grams / (@dinners + 1) }

// Returns the stock's dates that a dinner comes after. The most urgent is first, since it's the
// likeliest to rule a week out.
fn dates_of(kitchen: Kitchen, food: Ingredient) -> List<Date> {
  claim every date in result { date.is_right(kitchen, food) }

  var dates = List<Date>(), dinners: Size = 0
  for night, each in kitchen.nights {
    invariant dinners == kitchen.dinners_before(night)

    if each.is_out() { continue }
    if night > 0 and food.due[night - 1] > (dates.last()?.grams else 0) {
      dates.push(Date { grams: food.due[night - 1], dinners })
    }

    dinners += 1
  }

  dates.sorted_by(date => -date.urgency())
}

type Watched {
  ingredient: Size,
  price: Size,         // what each extra package adds to the penalty
  grams: List<Grams>,  // for each of the kitchen's recipes
  fewest: List<Size>,  // the packages to buy, for each number of dinners that use it
  dates: List<Date>,
}

// Returns none if no recipe uses the ingredient, or its numbers are too large for a vector's lanes.
fn Watched.of(kitchen: Kitchen, weight: WasteWeight, ingredient: Size) -> Watched? {
  claim if result is some(watched) {
    watched.ingredient == ingredient and watched.is_right(kitchen, weight)
  }

  food = kitchen.ingredients[ingredient]
  price = scores.package_score(food, weight)
  if price > max_price { return none }
  var grams = List<Grams>()
  for recipe in kitchen.recipes {
    total = recipe.portions.sum(each => if each.ingredient == ingredient { each.grams } else { 0 })
    grams.push(try Grams.of(total))
  }

  // Using more never saves a package, so each dinner is taken to use the least of any recipe.
  least = try grams.filter(each => each > 0).min()
  var fewest = List<Size>()
  for dinners in 0..kitchen.dinner_count() + 1 {
    packages = fewest_packages(kitchen, food, least, Fridge(food), 0, dinners)
      else panic("we cook on that many nights")
    proof every_week_buys(kitchen, ingredient, least, dinners, packages)
    fewest.push(packages)
  }

  Watched { ingredient, price, grams, fewest, dates: dates_of(kitchen, food) }
}

// What a week's dinners ask of a watched food, in any order.
type Demand {
  amounts: Amounts,
  used: Size,      // their total
  packages: Size,  // no order buys fewer
  floor: Int,      // the penalty for buying those
}

inline fn Watched.demand(
  self,
  kitchen: Kitchen,
  weight: ProofOnly<WasteWeight>,
  dinners: [Size],
) -> Demand {
  require dinners.size <= max_nights
  proved require @is_right(kitchen, weight) and dinners.size == kitchen.dinner_count()
  claim result.is_for(self, kitchen, dinners)
  claim is_unavoidable(kitchen, weight, dinners, @ingredient, result.floor)

  food = kitchen.ingredients[@ingredient]
  var amounts: Amounts = [0; max_nights], used: Size = 0, count: Size = 0
  for at, dinner in dinners {
    invariant used == kitchen.exact_grams(dinners[..at], @ingredient) == amounts.sum()
      and used <= at * max_grams
    invariant count == dinners_using(kitchen, @ingredient, dinners[..at])

    grams = @grams[dinner]
    amounts[at] = u32(grams)
    used += grams
    count += Int(grams > 0)
  }

  base = packages_needed(food, food.stock, used)
  packages = max(base, @fewest[count])
  proof floor_is_right(self, kitchen, weight, dinners, packages)
  Demand { amounts, used, packages, floor: (packages - base) * @price }
}

// Charges for what one of the food's dates adds to the demand's floor, which depends on the order.
inline fn Watched.charge_tolls(
  self,
  kitchen: Kitchen,
  weight: ProofOnly<WasteWeight>,
  dinners: ProofOnly<Menu>,
  demand: Demand,
  date: Date,
  edit tolls: Tolls,
) {
  proved require @is_right(kitchen, weight) and dinners.size == kitchen.dinner_count()
  proved require demand.is_for(self, kitchen, dinners) and @dates.has(date)
  proved require is_unavoidable(kitchen, weight, dinners, @ingredient, demand.floor)
  claim every order: Menu {
    if is_order_of(kitchen, dinners, order) {
      route = route_of(dinners, order)
      demand.floor + tolls.paid(route) - (old tolls).paid(route)
        <= penalty_for(kitchen, weight, order, @ingredient)
    }
  }

  // What the demand's packages and the rest of the stock can't supply has to be used by the date.
  food = kitchen.ingredients[@ingredient]
  early = demand.used - demand.packages * food.package - (food.stock - date.grams)
  if early <= 0 { return }
  deadline = Deadline {
    dinners: u32(date.dinners),
    grams: u32(early),
    package: food.package,
    price: @price,
  }

  proof deadline_is_right(
    self, kitchen, weight, dinners, demand.packages, demand.amounts, date, deadline,
  )
  tolls.add(deadline, demand.amounts)
}

// One package may make up for two of a food's dates, so their tolls can't be added together.
// Instead a week is tried in *turns*, each with one date of each food. A food that runs out repeats
// its last.
inline fn Watched.date_for(self, turn: Size) -> Date? { @dates.get(min(turn, @dates.size - 1)) }

fn has_share(count: Int, total: Int, percent: Int) -> Bool { 100 * count >= percent * total }

// Returns the ingredients to watch, with those that are likely to cost most first.
fn worth_watching(kitchen: Kitchen) -> List<Size> {
  claim result.all_distinct(i => i)

  if not kitchen.ages() { return [] }
  var uses = List.filled(kitchen.ingredients.size, 0), allowed = 0
  for recipe in kitchen.recipes {
    if not weeks.is_allowed(kitchen, recipe) { continue }
    allowed += 1
    for portion in recipe.portions { uses[portion.ingredient] += 1 }
  }

  found = List.filled_by(uses.size, i => Size(i)).filter(i => {
    food = kitchen.ingredients[i]
    is_short_lived = food.life() + 1 < kitchen.nights.size
    is_short_lived and has_share(uses[i], allowed, staple_percent)
      or has_share(uses[i], allowed, dated_percent) and not dates_of(kitchen, food).is_empty()
  })

  found.sorted_by(i => -uses[i] * kitchen.ingredients[i].price)
}

pub type Floors {
  pub readonly kitchen: read Kitchen,
  pub readonly weight: WasteWeight,
  foods: Frozen<List<Watched>>,
  times: List<Size>,  // for each of the week's dinners
  turns: Size,        // enough for each date of each food to have one
}
  claim are_watched(@kitchen, @weight, @foods.value) and @times == @kitchen.cooking_times()

pub fn Floors.new(kitchen: Kitchen, weight: WasteWeight) -> Floors {
  claim result.kitchen == kitchen and result.weight == weight

  chosen = worth_watching(kitchen)
  var foods = List<Watched>()
  for at, ingredient in chosen.first_items(max_watched) {
    invariant every food in foods { chosen[..at].has(food.ingredient) }

    if Watched.of(kitchen, weight, ingredient) is some(food) { foods.push(food) }
  }

  turns = foods.map(food => max(food.dates.size, 1)).max() else 0
  Floors { kitchen, weight, foods: Frozen.of(foods), times: kitchen.cooking_times(), turns }
}

// Returns true only if each order of the dinners that fits the nights has a penalty over the limit.
pub simd fn Floors.rule_out(self, dinners: [Size], limit: Int) -> Bool {
  require dinners.size == @times.size
  claim if result { is_over(@kitchen, @weight, dinners, limit) }

  simd512.enable()

  for turn in 0..@turns {
    var floor = 0, tolls = Tolls()
    for at, food in @foods.value {
      // In any order, the foods so far add at least the floor and that order's tolls.
      invariant is_floor(@kitchen, @weight, dinners, @foods.value[..at], floor, tolls)

      demand = food.demand(@kitchen, proof_only(@weight), dinners)
      floor += demand.floor
      if food.date_for(turn) is some(date) {
        food.charge_tolls(
          @kitchen,
          proof_only(@weight),
          proof_only(dinners),
          demand,
          date,
          edit tolls,
        )
      }

      proof week_pays_it(@kitchen, @weight, dinners, @foods.value[..at + 1], floor, tolls)
      if floor > limit { return true }
    }

    var minutes = [Size(0); max_nights]
    for at, dinner in dinners {
      invariant are_minutes(@kitchen, dinners[..at], minutes)

      minutes[at] = @kitchen.recipes[dinner].minutes
    }

    proof week_pays_it(@kitchen, @weight, dinners, @foods.value, floor, tolls)
    proof routes_are_in_time(@kitchen, dinners, minutes)
    if tolls.are_over(minutes, @times, limit - floor) { return true }
  }

  false
}
