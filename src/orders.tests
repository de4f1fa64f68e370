import random
import ./kitchen { Grams, Night }
import ./plain_fridge { Household }
import ./samples

test "two dinners that share a package are brought together, if the nights have time" {
  mince = Ingredient { name: "mince", package: 500, price: 480, lasts: 1 }
  var kitchen = samples.one_food(mince, [250, 0, 250], 3)
  var orders = Orders(kitchen, 3)
  expect orders.best([0, 1, 2], 9999) == Order { dinners: [0, 2, 1], penalty: 0 }

  (kitchen.recipes[1].minutes, kitchen.nights[1].minutes) = (30, 30)
  var tight = Orders(kitchen, 3)
  expect tight.best([1, 0, 2], 1920) == Order { dinners: [0, 1, 2], penalty: 4 * 480 }
  expect tight.best([1, 0, 2], 1919) is none
}

test "a package isn't shared across a night out that it doesn't outlast" {
  mince = Ingredient { name: "mince", package: 500, price: 480, lasts: 1 }
  var kitchen = samples.one_food(mince, [250, 250, 0], 3)
  kitchen.nights.insert(1, Night { name: "", minutes: none })
  var orders = Orders(kitchen, 3)
  expect orders.best([0, 1, 2], 9999) == Order { dinners: [2, 0, 1], penalty: 0 }
}

// The kitchen has as many recipes as dinners.
fn expect_best_order(house: Household, weight: WasteWeight) {
  possible = samples.every_menu(house.kitchen, house.kitchen.nights)
  best = possible.min_by(dinners => house.score(weight, dinners)) else return
  base = scores.pair_scores(house.kitchen, weight, [best], [[]])[0]
  least = house.score(weight, best) - base

  var orders = Orders(house.kitchen, weight)
  dinners = List.filled_by(best.size, dinner => Size(dinner))
  order = orders.best(dinners, each(least, 1 << 40)) else panic("one fits")
  expect possible.has(order.dinners)
  expect order.penalty == least and house.score(weight, order.dinners) == base + least
  expect orders.best(dinners, least - 1) is none
  expect orders.best(best, 1 << 40)?.dinners == best
}

test "no order that fits the nights scores less than the one that's found" (
  seed: u32,
  nights: u8,
  weight: WasteWeight,
) {
  count = 1 + nights % 5
  kitchen = samples.any_kitchen(seed, count, count)
  expect_best_order(Household(each(kitchen, samples.with_nights_out(kitchen, seed)), seed), weight)
}

test "the best order is found for a whole week that shares one food in small amounts" (seed: u32) {
  var rng = random.new(seed)
  food = Ingredient { name: "", package: rng.between(1, 12), price: 100 }
  amounts = List.filled_by(7, _ => Grams(rng.below(5)))
  var house = Household(samples.one_food(food, amounts, 7), seed)
  for i in 0..3 {
    (house.kitchen.recipes[i].minutes, house.kitchen.nights[2 * i].minutes) = (9, 9)
  }

  expect_best_order(house, 3)
}

test "the best order is found around nights out, for dinners that share one food" (seed: u32) {
  var rng = random.new(seed)
  food = Ingredient { name: "", package: rng.between(1, 12), price: 100 }
  amounts = List.filled_by(rng.between(2, 5), _ => Grams(rng.below(5)))
  kitchen = samples.with_nights_out(samples.one_food(food, amounts, amounts.size), seed)
  expect_best_order(Household(kitchen, seed), 3)
}
