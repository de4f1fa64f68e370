// Follows one ingredient through the week, to find how much of it is thrown out.
//
// Dinners use the food whose last night comes soonest, and opening a package can only bring its
// last night closer. So the food stands in one queue that never changes its order: the stock,
// soonest first, and then each package that's bought. Cooking and throwing out both take from the
// front.
//
// Packages are counted off from the end of the stock. That's wrong about the stock that's open at
// the start, but does no harm, since that's due no later than anything that's opened afterwards.
part proofs/fridge

import ./kitchen { Ingredient, max_nights }

// The first place in the queue, from `gone` on, at which a package ends.
pub spec fn exact_end(food: Ingredient, gone: Int) -> Int {
  gone + (food.stock - gone).floor_mod(food.package)
}

// How much of the queue is gone after some nights, which use these grams. That's all that has been
// cooked, all the stock that's due, and every package that has been open for as long as it lasts.
pub spec fn exact_gone(food: Ingredient, used: [Int]) -> Int {
  decreases (used.size, 1)

  if used.is_empty() { return 0 }
  night = used.size - 1
  stale = if food.lasts is some(days) and days <= night {
    exact_end(food, exact_cooked(food, used[..used.size - days]))
  } else {
    0
  }

  max(exact_cooked(food, used), max(food.due.get(night) else 0, stale))
}

// The same just after dinner on the latest of those nights, before anything more is thrown out.
pub spec fn exact_cooked(food: Ingredient, used: [Int]) -> Int {
  decreases (used.size, 0)

  if used.is_empty() {
    0
  } else {
    exact_gone(food, used[..used.size - 1]) + used[used.size - 1]
  }
}

// What has been thrown out before dinner on the latest of those nights.
pub spec fn exact_thrown(food: Ingredient, used: [Int]) -> Int {
  exact_cooked(food, used) - used.sum()
}

pub type Fridge {
  pub readonly gone: Size,  // how many grams of the queue have been used or thrown out
  open_end: Size,  // where in the queue the package ends that was opened last
  last_night: Size,  // that package's
  pub readonly used: ProofOnly<List<Int>>,  // on each night so far
}

// Returns the first place from `gone` on at which a package ends.
pub fn package_end(food: Ingredient, gone: Size) -> Size {
  claim result == exact_end(food, gone)

  gone + (food.stock - gone).floor_mod(food.package)
}

pub fn Fridge.new(food: Ingredient) -> Fridge {
  claim result.is_right(food) and result.used == [] and result.gone == 0

  Fridge { gone: 0, open_end: package_end(food, 0), last_night: food.life(), used: proof_only([]) }
}

// Cooks a dinner that uses `grams`, and then throws out what has had its last night.
pub inline fn Fridge.after(self, food: Ingredient, night: Size, grams: Size) -> Fridge {
  proved require @is_right(food) and night == @used.size
  claim result.is_right(food) and result.used == @used + [Int(grams)]
  claim result.gone == exact_gone(food, result.used) >= @gone + grams

  var gone = @gone + grams, open_end = @open_end, last_night = @last_night
  if gone > open_end {
    (open_end, last_night) = (package_end(food, gone), night + food.life())
  }

  if last_night <= night { gone = open_end }
  gone = max(gone, food.due[night])
  if gone > open_end {
    (open_end, last_night) = (package_end(food, gone), night + 1 + food.life())
  }

  next = Fridge { gone, open_end, last_night, used: proof_only(@used + [Int(grams)]) }
  proof night_is_right(food, self, grams, next)
  next
}

// Given the grams that each night uses, returns those that are thrown out after each night but the
// final one. What remains then is left, even if that was its last night.
pub fn thrown_out(food: Ingredient, used: [Size]) -> List<Size> {
  claim result.size == max(used.size - 1, 0)

  // No dinner uses food after its last night, and nothing is thrown out any sooner.
  claim every nights in 0..=result.size {
    used[..nights].sum() + result[..nights].sum() == exact_gone(food, as_ints(used[..nights]))
  }

  var fridge = Fridge(food), thrown = List<Size>()
  for night in 0..used.size - 1 {
    invariant fridge.is_right(food)
      and fridge.used == as_ints(used[..night])
      and thrown.size == night

    next = fridge.after(food, night, used[night])
    thrown.push(next.gone - fridge.gone - used[night])
    fridge = next
  }

  thrown
}
