// Finds the order of a week's dinners that scores least.
//
// Waste is all that's in the house and isn't used, whether it's thrown out or left. So the order
// only matters where food that's thrown out has to be replaced. Each package that's bought for that
// adds its price to the spend and to the waste, and we call what they add to the score
// the *penalty*.
import ./fridge { Fridge }
import ./kitchen { Ingredient, Kitchen, Menu, max_nights }
import ./ledger
import ./scores { WasteWeight }
import ./weeks

pub data Order { dinners: Menu, penalty: Int }

// The grams of an ingredient that each of a week's dinners uses.
type Need { ingredient: Size, grams: [Size; max_nights] }

// An ingredient's fridge after the nights so far, what has been thrown out of it, and the least
// that its penalty can now be.
type Progress { fridge: Fridge, thrown: Size, penalty: Int }

// Returns the penalty for an ingredient, if the week uses and throws out these grams of it.
fn penalty(food: Ingredient, weight: WasteWeight, used: Size, thrown: Size) -> Int {
  more = ledger.packages_needed(food, food.stock, used + thrown)
    - ledger.packages_needed(food, food.stock, used)
  more * food.price * if scores.can_spoil(food) { 1 + weight } else { 1 }
}

// Returns an ingredient's penalty, if it's easy to see that every order has the same.
fn fixed_penalty(food: Ingredient, weight: WasteWeight, need: Need) -> Int? {
  if food.stock > 0 { return none }

  // At worst each dinner opens its own packages, as it must if they only last for that night.
  used = need.grams.sum()
  most_gone = need.grams.sum(grams => {
    if grams <= food.package { Int(grams > 0) * food.package } else { grams.round_up(food.package) }
  })

  if most_gone - used < food.package { return 0 }
  if food.life() == 0 { penalty(food, weight, used, most_gone - used) } else { none }
}

// Returns a penalty that no order can get below. A package only serves so many dinners before it
// goes off, and without this, all the orders would have to be tried to find that out.
fn least_penalty(food: Ingredient, weight: WasteWeight, need: Need) -> Int {
  dinners = need.grams.count(grams => grams > 0)
  if dinners <= food.life() + 1 { return 0 }
  least_gone = fridge.package_end(food, 1) + (dinners - 1) / (food.life() + 1) * food.package
  used = need.grams.sum()
  if least_gone > used { penalty(food, weight, used, least_gone - used) } else { 0 }
}

// Puts weeks of one kitchen in order.
pub type Orders {
  pub readonly kitchen: read Kitchen,
  pub readonly weight: WasteWeight,
  pub readonly matter: Bool,  // If nothing has a last night, no order has a penalty.
  places: List<Size>,         // for each ingredient, where it was last in `needs`
}

pub fn Orders.new(kitchen: Kitchen, weight: WasteWeight) -> Orders {
  Orders { kitchen, weight, matter: kitchen.ages(), places: [] }
}

// Lists what the dinners use of the ingredients that age.
fn Orders.needs(edit self, dinners: [Size]) -> List<Need> {
  var needs = List<Need>()
  if not @matter { return needs }
  @places.grow_to(@kitchen.ingredients.size, 0)
  needs.reserve(dinners.sum(dinner => @kitchen.recipes[dinner].portions.size))
  for at, dinner in dinners {
    for portion in @kitchen.recipes[dinner].portions {
      if not @kitchen.ingredients[portion.ingredient].ages() { continue }
      edit place = @places[portion.ingredient]
      if place >= needs.size or needs[place].ingredient != portion.ingredient {
        place = needs.size
        needs.push(Need { ingredient: portion.ingredient, grams: [0; max_nights] })
      }

      needs[place].grams[at] += portion.grams
    }
  }

  needs
}

// A week's dinners, with the needs whose penalty depends on their order, and the others' penalty.
type Puzzle {
  kitchen: read Kitchen,
  weight: WasteWeight,
  dinners: [Size],
  needs: List<Need>,
  fixed: Int,
}

fn Puzzle.new(kitchen: Kitchen, weight: WasteWeight, dinners: [Size], needs: [Need]) -> Puzzle {
  var kept = List<Need>(), fixed = 0
  kept.reserve(needs.size)
  for need in needs {
    match fixed_penalty(kitchen.ingredients[need.ingredient], weight, need) {
      some(amount) => fixed += amount
      none => kept.push(need)
    }
  }

  Puzzle { kitchen, weight, dinners, needs: kept, fixed }
}

// Cooks the dinner at `at` on this night, and returns the penalty so far.
fn Puzzle.cook(self, night: Size, at: Size, before: [Progress], edit after: [Progress]) -> Int {
  var total = @fixed
  for i, need in @needs {
    (food, grams) = (@kitchen.ingredients[need.ingredient], need.grams[at])
    var now = Progress { ..before[i], fridge: before[i].fridge.after(food, night, grams) }
    if now.fridge.gone > before[i].fridge.gone + grams {
      now.thrown += now.fridge.gone - before[i].fridge.gone - grams
      now.penalty = max(now.penalty, penalty(food, @weight, need.grams.sum(), now.thrown))
    }

    after[i] = now
    total += now.penalty
  }

  total
}

// The start of an order, the best whole one so far, and the highest penalty that's still wanted.
type Attempt { start: Menu, best: Order?, limit: Int }

// Tries each way to finish the order. Later nights can only add to the penalty so far.
fn Puzzle.complete(self, progress: [Progress], so_far: Int, edit attempt: Attempt) {
  if so_far > attempt.limit { return }
  night = attempt.start.size
  if night == @dinners.size {
    (attempt.best, attempt.limit) = (Order { dinners: attempt.start, penalty: so_far }, so_far - 1)
    return
  }

  var next = copy progress
  for at, dinner in @dinners {
    if attempt.start.has(dinner) or not weeks.fits(@kitchen, dinner, night) { continue }
    total = @cook(night, at, progress, edit next)
    attempt.start.push(dinner)
    @complete(next, total, edit attempt)
    _ = attempt.start.pop()
    if so_far > attempt.limit { return }
  }
}

// Returns the best order that fits the nights, unless its penalty is over the limit. If the dinners
// are in a best order already, they stay in it.
pub fn Orders.best(edit self, dinners: [Size], limit: Int) -> Order? {
  needs = @needs(dinners)
  puzzle = Puzzle(@kitchen, @weight, dinners, needs)
  progress = puzzle.needs.map(need => {
    food = @kitchen.ingredients[need.ingredient]
    Progress { fridge: Fridge(food), thrown: 0, penalty: least_penalty(food, @weight, need) }
  })

  var attempt = Attempt { start: [], best: none, limit }
  puzzle.complete(progress, puzzle.fixed + progress.sum(each => each.penalty), edit attempt)
  attempt.best
}
