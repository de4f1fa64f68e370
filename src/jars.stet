// Restates a week's score in a form that vectors can add up, since it needs no division.
//
// A *jar* is something that dinners draw from. When it runs out, a full one is bought. If a week
// uses U grams of an ingredient with a stock of S, it buys `n = max(0, ceil((U - S) / P))` packages
// of P grams. If what's left spoils, the ingredient's score is
//
//     n * price + weight * ceil((S + n * P - U) * price / P)
//       = n * (1 + weight) * price + weight * ceil((S - U) * price / P)
//
// The first part is a jar of grams. For the second, round the value of the stock and of each
// portion up to a cent on its own. What that adds to the portions, less what it adds to the stock,
// has to be paid back in whole cents. That's another jar, which holds a cent in P parts.
//
// So a score is a constant, plus a fixed amount for each dinner, plus the price of each jar bought.
import ./batches { Dinner }
import ./kitchen { Ingredient, Kitchen }
import ./scores { WasteWeight }

// How much there is on hand: `rest` in the open jar, which is never full, and `spare` full ones.
pub data Level { rest: u32, spare: u32 }

pub data Jar { size: u32, price: Int, stock: Level }

// Takes `whole` jars, and then `part` of one, which is less than its size.
pub data Draw { jar: u32, whole: u32, part: u32 }

pub data Cost {
  fixed: Int,  // what the dinner adds to any week's score
  most: Int,   // the most that its draws can add to that
  first_draw: Size,
  end_draw: Size,
}

pub type Jars {
  pub readonly constant: Int,  // the score of a week with no dinners
  pub readonly all: List<Jar>,
  pub readonly costs: List<Cost>,  // one for each of the kitchen's recipes
  pub readonly every_draw: List<Draw>,
}

// A dinner never draws twice from one jar.
pub fn Jars.draws(self, dinner: Dinner) -> [Draw] {
  @every_draw[@costs[dinner].first_draw..@costs[dinner].end_draw]
}

// Returns what grams of an ingredient are worth in cents, rounded up, and how many parts of a cent
// the rounding added.
fn rounded_value(ingredient: Ingredient, grams: Int) -> (Int, Int) {
  cents = (grams * ingredient.price).ceil_div(ingredient.package)
  (cents, cents * ingredient.package - grams * ingredient.price)
}

fn Jars.add_jar(edit self, size: Int, price: Int, stock: Int) -> u32 {
  level = Level { rest: u32(stock % size), spare: u32(stock / size) }
  @all.push(Jar { size: u32(size), price, stock: level })
  u32(@all.size - 1)
}

// Whole jars that the stock could never supply are always bought, so they become a fixed cost.
fn Jars.add_draw(edit self, edit cost: Cost, position: u32, amount: Int) {
  jar = @all[position]
  (whole, part) = (amount / jar.size, amount % jar.size)
  uncertain = min(whole, jar.stock.spare)
  cost.fixed += (whole - uncertain) * jar.price
  if uncertain == 0 and part == 0 { return }
  cost.most += (uncertain + 1) * jar.price
  @every_draw.push(Draw { jar: position, whole: u32(uncertain), part: u32(part) })
}

// Returns none if a score might be so large that its parts could overflow.
pub fn Jars.new(kitchen: Kitchen, weight: WasteWeight) -> Jars? {
  if scores.upper_bound(kitchen, weight) >= 1 << 52 { return none }

  var jars = Jars { constant: 0, all: [], costs: [], every_draw: [] }
  weights = kitchen.ingredients.map(each => if scores.can_spoil(each) { weight } else { 0 })
  for i, ingredient in kitchen.ingredients {
    jars.constant += weights[i] * rounded_value(ingredient, ingredient.stock).0
  }

  // An ingredient gets its jar of grams when it's first used. Any jar of rounding comes next.
  var jar_of = List<u32?>.filled(kitchen.ingredients.size, none)
  var totals = List.filled(kitchen.ingredients.size, 0)
  jars.costs.reserve(kitchen.recipes.size)
  jars.every_draw.reserve(2 * kitchen.recipes.sum(recipe => recipe.portions.size))
  for recipe in kitchen.recipes {
    var cost = Cost { fixed: 0, most: 0, first_draw: jars.every_draw.size, end_draw: 0 }
    for portion in recipe.portions { totals[portion.ingredient] += portion.grams }
    for portion in recipe.portions {
      i = portion.ingredient
      food = kitchen.ingredients[i]
      grams = replace(edit totals[i], 0)
      if food.price == 0 { continue }

      jar = jar_of[i] else jars.add_jar(food.package, (1 + weights[i]) * food.price, food.stock)
      if jar_of[i] is none and weights[i] > 0 {
        _ = jars.add_jar(food.package, weights[i], rounded_value(food, food.stock).1)
      }

      jar_of[i] = jar
      jars.add_draw(edit cost, jar, grams)
      if weights[i] > 0 {
        (cents, rounding) = rounded_value(food, grams)
        cost.fixed -= weights[i] * cents
        jars.add_draw(edit cost, jar + 1, rounding)
      }
    }

    cost.end_draw = jars.every_draw.size
    jars.costs.push(cost)
  }

  jars
}
