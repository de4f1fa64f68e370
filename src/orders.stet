// Finds the order of a week's dinners that scores least.
//
// Waste is all that's in the house and isn't used, whether it's thrown out or left. So the order
// only matters where food that's thrown out has to be replaced. Each package that's bought for that
// adds its price to the spend and to the waste, and we call what they add to the score
// the *penalty*.
import ./fridge { Fridge }
import ./kitchen { Ingredient, Kitchen, Menu, max_nights }
import ./ledger
import ./scores { WasteWeight }
import ./weeks

pub data Order { dinners: Menu, penalty: Int }

// The grams of an ingredient that each of a week's dinners uses.
type Need { ingredient: Size, grams: [Size; max_nights] }

// An ingredient's fridge after the nights so far, and what has been thrown out of it.
type Progress { fridge: Fridge, thrown: Size, penalty: Int }

// An ingredient whose penalty depends on the order.
type Risk { need: Need, used: Size, progress: [Progress; max_nights + 1] }

// Returns the penalty for an ingredient, if the week uses and throws out these grams of it.
fn penalty(food: Ingredient, weight: WasteWeight, used: Size, thrown: Size) -> Int {
  more = ledger.packages_needed(food, food.stock, used + thrown)
    - ledger.packages_needed(food, food.stock, used)
  more * food.price * if scores.can_spoil(food) { 1 + weight } else { 1 }
}

// Returns an ingredient's penalty, if it's easy to see that every order has the same.
fn fixed_penalty(food: Ingredient, weight: WasteWeight, need: Need) -> Int? {
  if food.stock > 0 { return none }

  // At worst each dinner opens its own packages, as it must if they only last for that night.
  used = need.grams.sum()
  most_gone = need.grams.sum(grams => grams.round_up(food.package))
  if most_gone - used < food.package { return 0 }
  if food.life() == 0 { penalty(food, weight, used, most_gone - used) } else { none }
}

// Puts weeks of one kitchen in order.
pub type Orders {
  pub readonly kitchen: read Kitchen,
  pub readonly weight: WasteWeight,
  pub readonly matter: Bool,  // If nothing has a last night, no order has a penalty.
  places: List<Size>,         // for each ingredient, where it was last in `needs`
  needs: List<Need>,
  risks: List<Risk>,
}

pub fn Orders.new(kitchen: Kitchen, weight: WasteWeight) -> Orders {
  Orders { kitchen, weight, matter: kitchen.ages(), places: [], needs: [], risks: [] }
}

// Lists what the dinners use of the ingredients that age.
fn Orders.list_needs(edit self, dinners: [Size]) {
  @needs.clear()
  if not @matter { return }
  @places.grow_to(@kitchen.ingredients.size, 0)
  for at, dinner in dinners {
    for portion in @kitchen.recipes[dinner].portions {
      if not @kitchen.ingredients[portion.ingredient].ages() { continue }
      edit place = @places[portion.ingredient]
      if @needs.get(place)?.ingredient != portion.ingredient {
        place = @needs.size
        @needs.push(Need { ingredient: portion.ingredient, grams: [0; max_nights] })
      }

      @needs[place].grams[at] += portion.grams
    }
  }
}

// Picks out the needs whose penalty depends on the order, and returns the penalty for the others.
fn Orders.list_risks(edit self) -> Int {
  var fixed = 0
  @risks.clear()
  for need in @needs {
    food = @kitchen.ingredients[need.ingredient]
    if fixed_penalty(food, @weight, need) is some(amount) {
      fixed += amount
    } else {
      start = Progress { fridge: Fridge(food), thrown: 0, penalty: 0 }
      @risks.push(Risk { need, used: need.grams.sum(), progress: [start; max_nights + 1] })
    }
  }

  fixed
}

// Cooks the dinner at `at` on this night. Returns what that adds to the penalty.
fn Orders.cook(edit self, night: Size, at: Size) -> Int {
  var added = 0
  for edit risk in @risks {
    food = @kitchen.ingredients[risk.need.ingredient]
    (before, grams) = (risk.progress[night], risk.need.grams[at])
    var now = Progress { ..before, fridge: before.fridge.after(food, night, grams) }
    if now.fridge.gone > before.fridge.gone + grams {
      now.thrown += now.fridge.gone - before.fridge.gone - grams
      now.penalty = penalty(food, @weight, risk.used, now.thrown)
      added += now.penalty - before.penalty
    }

    risk.progress[night + 1] = now
  }

  added
}

// The start of an order, the best whole one so far, and the highest penalty that's still wanted.
type Attempt { start: Menu, best: Order?, limit: Int }

// Tries each way to finish the order. Later nights can only add to the penalty so far.
fn Orders.complete(edit self, dinners: [Size], so_far: Int, edit attempt: Attempt) {
  if so_far > attempt.limit { return }
  night = attempt.start.size
  if night == dinners.size {
    (attempt.best, attempt.limit) = (Order { dinners: attempt.start, penalty: so_far }, so_far - 1)
    return
  }

  for at, dinner in dinners {
    if attempt.start.has(dinner) or not weeks.fits(@kitchen, dinner, night) { continue }
    attempt.start.push(dinner)
    added = @cook(night, at)
    @complete(dinners, so_far + added, edit attempt)
    _ = attempt.start.pop()
    if so_far > attempt.limit { return }
  }
}

// Returns the best order that fits the nights, unless its penalty is over the limit. If the dinners
// are in a best order already, they stay in it.
pub fn Orders.best(edit self, dinners: [Size], limit: Int) -> Order? {
  @list_needs(dinners)
  fixed = @list_risks()
  var attempt = Attempt { start: [], best: none, limit }
  @complete(dinners, fixed, edit attempt)
  attempt.best
}
