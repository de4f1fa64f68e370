// Restates a week's base score in a form that vectors can add up, since it needs no division.
//
// A *jar* is something that dinners draw from. When it runs out, a full one is bought. If a week
// uses U grams of an ingredient with a stock of S, it buys `n = max(0, ceil((U - S) / P))` packages
// of P grams. If what's left spoils, the ingredient's score is
//
//     n * price + weight * ceil((S + n * P - U) * price / P)
//       = n * (1 + weight) * price + weight * ceil((S - U) * price / P)
//
// The first part is a jar of grams. For the second, round the value of the stock and of each
// portion up to a cent on its own. What that adds to the portions, less what it adds to the stock,
// has to be paid back in whole cents. That's another jar, which holds a cent in P parts.
//
// So a score is a constant, plus a fixed amount for each dinner, plus the price of each jar bought.
part proofs/draws, proofs/jars

import ./batches { Dinner }
import ./kitchen { Ingredient, Kitchen, Portion, Recipe }
import ./scores { WasteWeight }

// How much there is on hand: `rest` in the open jar, which is never full, and `spare` full ones.
pub data Level { rest: u32, spare: u32 }

pub data Jar { size: u32, price: Int, stock: Level } where stock.rest < size and price >= 1

// Takes `whole` jars, and then `part` of one, which is less than its size.
pub data Draw { jar: u32, whole: u32, part: u32 }

pub data Cost {
  fixed: Int,  // what the dinner adds to any week's score
  most: Int,   // the most that its draws can add to that
  first_draw: Size,
  end_draw: Size,
}

pub type Jars {
  pub readonly constant: Int,  // the score of a week with no dinners
  pub readonly all: List<Jar>,
  pub readonly costs: List<Cost>,  // one for each of the kitchen's recipes
  pub readonly every_draw: List<Draw>,
}

// Returns the most that these dinners' draws can add to a score.
pub inline fn Jars.most(self, dinners: [Dinner]) -> Int {
  claim result == @menu_most(dinners)

  dinners.sum(dinner => @costs[dinner].most)
}

// Returns what grams of an ingredient are worth in cents, rounded up, and how many parts of a cent
// the rounding added.
fn rounded_value(ingredient: Ingredient, grams: Size) -> (Int, Size) {
  claim result.0 == cents_of(ingredient, grams) and result.1 == rounding_of(ingredient, grams)

  cents = (grams * ingredient.price).ceil_div(ingredient.package)
  (cents, cents * ingredient.package - grams * ingredient.price)
}

fn Jar.new(size: Size, price: Int, stock: Size) -> Jar {
  claim result.is_like(size, price, stock)

  Jar { size: u32(size), price, stock: Level { rest: u32(stock % size), spare: u32(stock / size) } }
}

// What one cent of an ingredient's leftovers adds to a score.
fn weight_of(food: Ingredient, weight: WasteWeight) -> WasteWeight {
  claim result == spoil_weight(food, weight)

  if scores.can_spoil(food) { weight } else { 0 }
}

// `jar_of` has the position of each ingredient's jar of grams. Any jar of rounding comes next.
type Shelf { jars: List<Jar>, jar_of: List<u32?>, food_in: ProofOnly<List<Size>> }

fn Shelf.add(edit self, kitchen: Kitchen, weight: WasteWeight, i: Size) {
  proved require @is_right(kitchen, weight) and i < @jar_of.size and @jar_of[i] is none
  proved require kitchen.ingredients[i].price > 0
  claim @is_right(kitchen, weight)
  claim @jar_of[i] is not none
  claim every k, jar in old @jar_of { jar is none or @jar_of[k] is not none }

  food = kitchen.ingredients[i]
  spoils = weight_of(food, weight)
  @jar_of[i] = u32(@jars.size)
  @jars.push(Jar(food.package, scores.package_score(food, weight), food.stock))
  @food_in = proof_only(@food_in + [i])
  if spoils > 0 {
    @jars.push(Jar(food.package, spoils, rounded_value(food, food.stock).1))
    @food_in = proof_only(@food_in + [i])
  }
}

// Gives jars to the ingredients that are used and aren't free.
fn Shelf.new(kitchen: Kitchen, weight: WasteWeight) -> Shelf {
  claim result.is_right(kitchen, weight)
  claim every recipe in kitchen.recipes { result.has_jars_for(kitchen, recipe.portions) }

  var shelf = Shelf {
    jars: [],
    jar_of: List.filled(kitchen.ingredients.size, none),
    food_in: proof_only([]),
  }

  for recipe in kitchen.recipes {
    for portion in recipe.portions {
      i = portion.ingredient
      if shelf.jar_of[i] is none and kitchen.ingredients[i].price > 0 {
        shelf.add(kitchen, weight, i)
      }
    }
  }

  shelf
}

// A dinner's cost and its draws, while they're being added up.
type Bill { fixed: Int, most: Int, draws: List<Draw> }

// Whole jars that the stock could never supply are always bought, so they become a fixed cost.
inline fn Bill.add_draw(edit self, jars: [Jar], position: u32, amount: Size) {
  proved require position < jars.size and are_one_dinner(jars, @draws, @most)
  proved require drawn(jars, @draws, position) == 0
  claim are_one_dinner(jars, @draws, @most)
  claim @fixed == old @fixed + jars[position].certain(amount) * jars[position].price
  claim every j in 0..jars.size {
    drawn(jars, @draws, j)
      == if j == position { jars[j].uncertain(amount) } else { drawn(jars, old @draws, j) }
  }

  jar = jars[position]
  (whole, part) = (amount / jar.size, amount % jar.size)
  uncertain = min(whole, jar.stock.spare)
  @fixed += (whole - uncertain) * jar.price
  if uncertain == 0 and part == 0 { return }
  @most += (uncertain + 1) * jar.price
  draw = Draw { jar: position, whole: u32(uncertain), part: u32(part) }
  @draws.push(draw)
}

// Adds all that a dinner uses of the ingredient at `i`.
inline fn Bill.add_food(
  edit self,
  kitchen: Kitchen,
  weight: WasteWeight,
  shelf: Shelf,
  i: Size,
  grams: Size,
  added: ProofOnly<List<Int>>,
) {
  proved require shelf.is_right(kitchen, weight)
    and is_bill_for(kitchen, weight, shelf, @draws, @fixed, added)
  proved require are_one_dinner(shelf.jars, @draws, @most)
  proved require i < added.size and added[i] == 0 and shelf.has_jar(kitchen, i)
  claim are_one_dinner(shelf.jars, @draws, @most)
  claim is_bill_for(kitchen, weight, shelf, @draws, @fixed, added.with_item_at(i, grams))

  food = kitchen.ingredients[i]
  spoils = weight_of(food, weight)
  proof none_added_yet(kitchen, weight, shelf, @draws, @fixed, added, i)
  if shelf.jar_of[i] is some(jar) {
    proof grams_jar_is_fixed(shelf.jars[jar], food, weight, grams)
    @add_draw(shelf.jars, jar, grams)
    if spoils > 0 {
      (cents, rounding) = rounded_value(food, grams)
      proof rounding_is_uncertain(shelf.jars[jar + 1], food, weight, grams)
      @fixed -= spoils * cents
      @add_draw(shelf.jars, jar + 1, rounding)
    }
  }

  proof food_is_added(kitchen, weight, shelf, old self, self, added, i, grams)
}

// `totals` is scratch space, with a zero for each ingredient.
fn Bill.start_over(
  edit self,
  kitchen: Kitchen,
  weight: WasteWeight,
  shelf: Shelf,
  recipe: Recipe,
  edit totals: List<Size>,
) {
  proved require shelf.is_right(kitchen, weight) and shelf.has_jars_for(kitchen, recipe.portions)
  proved require totals.size == kitchen.ingredients.size and every total in totals { total == 0 }
  claim totals.size == kitchen.ingredients.size and every total in totals { total == 0 }
  claim are_one_dinner(shelf.jars, @draws, @most)
  claim is_bill_for(kitchen, weight, shelf, @draws, @fixed, grams_in(kitchen, recipe))

  (@fixed, @most) = (0, 0)
  @draws.clear()
  recipe.add_grams(edit totals)
  spec var added = range_list(0, totals.size).map(_ => 0)
  proof empty_bill(kitchen, weight, shelf, added)
  for at, portion in recipe.portions {
    invariant every i, total in totals {
      added[i] + total == recipe.exact_grams(i)
        and 0 <= added[i] <= 1 << 56
        and (total == 0
          or added[i] == 0 and recipe.portions[at..].any(each => each.ingredient == i))
    }

    grams = replace(edit totals[portion.ingredient], 0)
    if grams == 0 { continue }
    @add_food(kitchen, weight, shelf, portion.ingredient, grams, proof_only(added))
    spec added = added.with_item_at(portion.ingredient, grams)
  }

  prove added == grams_in(kitchen, recipe)
}

// Returns none if a score might be so large that its parts could overflow.
pub fn Jars.new(kitchen: Kitchen, weight: WasteWeight) -> Jars? {
  claim (result is not none) == (scores.upper_bound(kitchen, weight) < 1 << 52)
  claim if result is some(jars) { jars.is_valid() and jars.gives_scores_of(kitchen, weight) }

  if scores.upper_bound(kitchen, weight) >= 1 << 52 { return none }

  var constant = 0
  for i, food in kitchen.ingredients {
    invariant constant == range_list(0, i).sum(k => stock_score(kitchen.ingredients[k], weight))

    constant += weight_of(food, weight) * rounded_value(food, food.stock).0
  }

  shelf = Shelf(kitchen, weight)
  var costs = List<Cost>(), every_draw = List<Draw>()
  costs.reserve(kitchen.recipes.size)
  every_draw.reserve(2 * kitchen.recipes.sum(recipe => recipe.portions.size))
  var bill = Bill { fixed: 0, most: 0, draws: [] }
  var totals = List.filled(kitchen.ingredients.size, Size(0))
  for r, recipe in kitchen.recipes {
    invariant costs.size == r and are_costs_for(kitchen, weight, shelf, costs, every_draw)

    bill.start_over(kitchen, weight, shelf, recipe, edit totals)
    first_draw = every_draw.size
    cost = Cost {
      fixed: bill.fixed,
      most: bill.most,
      first_draw,
      end_draw: first_draw + bill.draws.size,
    }

    every_draw.extend(bill.draws)
    costs.push(cost)
  }

  spec whole_shelf = shelf
  jars = Jars { constant, all: shelf.jars, costs, every_draw }
  proof jars_are_right(kitchen, weight, whole_shelf, jars)
  jars
}
