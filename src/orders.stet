// Finds the order of a week's dinners that scores least.
//
// Waste is all that's in the house and isn't used, whether it's thrown out or left. So the order
// only matters where food that's thrown out has to be replaced. Each package that's bought for that
// adds its price to the spend and to the waste, and we call what they add to the score
// the *penalty*.
import ./fridge { Fridge }
import ./kitchen { Ingredient, Kitchen, Menu }
import ./ledger
import ./scores { WasteWeight }
import ./weeks

pub data Order { dinners: Menu, penalty: Int }

// Returns the penalty for an ingredient, if the week uses and throws out these grams of it.
fn penalty(food: Ingredient, weight: WasteWeight, used: Size, thrown: Size) -> Int {
  more = ledger.packages_needed(food, food.stock, used + thrown)
    - ledger.packages_needed(food, food.stock, used)
  more * food.price * if scores.can_spoil(food) { 1 + weight } else { 1 }
}

// The best order so far, and the start of another.
type Attempt { kitchen: read Kitchen, weight: WasteWeight, start: Menu, best: Order?, limit: Int }

// Returns the penalty for what's thrown out by the end of these nights, which later ones can only
// add to.
fn Attempt.penalty(self, week: [Size]) -> Int {
  used = @kitchen.grams_used(week)
  nightly = @start.map(dinner => @kitchen.grams_used([dinner]))
  var total = 0
  for i, food in @kitchen.ingredients {
    var fridge = Fridge(food), cooked = 0
    for night, grams in nightly {
      fridge = fridge.after(food, night, grams[i])
      cooked += grams[i]
    }

    total += penalty(food, @weight, used[i], fridge.gone - cooked)
  }

  total
}

fn Attempt.complete(edit self, week: [Size]) {
  so_far = @penalty(week)
  if so_far > @limit { return }
  if @start.size == week.size {
    (@best, @limit) = (Order { dinners: @start, penalty: so_far }, so_far - 1)
    return
  }

  for dinner in week {
    if @start.has(dinner) or not weeks.fits(@kitchen, dinner, @start.size) { continue }
    @start.push(dinner)
    @complete(week)
    _ = @start.pop()
  }
}

// Puts weeks of one kitchen in order.
pub type Orders {
  pub readonly kitchen: read Kitchen,
  pub readonly weight: WasteWeight,
  pub readonly matter: Bool,  // If nothing has a last night, no order has a penalty.
}

pub fn Orders.new(kitchen: Kitchen, weight: WasteWeight) -> Orders {
  Orders { kitchen, weight, matter: kitchen.ages() }
}

// Returns the best order that fits the nights, unless its penalty is over the limit. If the dinners
// are in a best order already, they stay in it.
pub fn Orders.best(self, dinners: [Size], limit: Int) -> Order? {
  var attempt = Attempt { kitchen: @kitchen, weight: @weight, start: [], best: none, limit }
  attempt.complete(dinners)
  attempt.best
}
