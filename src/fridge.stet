// Follows one ingredient through the week, to find how much of it is thrown out.
//
// Dinners use the food whose last night comes soonest, and opening a package can only bring its
// last night closer. So the food stands in one queue that never changes its order: the stock,
// soonest first, and then each package that's bought. Cooking and throwing out both take from the
// front.
//
// Packages are counted off from the end of the stock. That's wrong about the stock that's open at
// the start, but does no harm, since that's due no later than anything that's opened afterwards.
import ./kitchen { Ingredient }

pub data Fridge {
  gone: Size,        // how many grams of the queue have been used or thrown out
  open_end: Size,    // where in the queue the package ends that was opened last
  last_night: Size,  // that package's
}

// Returns the first place from `gone` on at which a package ends.
pub fn package_end(food: Ingredient, gone: Size) -> Size {
  gone + (food.stock - gone).floor_mod(food.package)
}

pub fn Fridge.new(food: Ingredient) -> Fridge {
  Fridge { gone: 0, open_end: package_end(food, 0), last_night: food.life() }
}

// Cooks a dinner that uses `grams`, and then throws out what has had its last night.
pub inline fn Fridge.after(self, food: Ingredient, night: Size, grams: Size) -> Fridge {
  var gone = @gone + grams, open_end = @open_end, last_night = @last_night
  if gone > open_end {
    (open_end, last_night) = (package_end(food, gone), night + food.life())
  }

  if last_night <= night { gone = open_end }
  due = food.due[night]
  if due > gone { (gone, open_end) = (due, package_end(food, due)) }
  Fridge { gone, open_end, last_night }
}

// Given the grams that each night uses, returns those that are thrown out after each night but the
// final one. What remains then is left, even if that was its last night.
pub fn thrown_out(food: Ingredient, used: [Size]) -> List<Size> {
  var fridge = Fridge(food), thrown = List<Size>()
  for night in 0..used.size - 1 {
    next = fridge.after(food, night, used[night])
    thrown.push(next.gone - fridge.gone - used[night])
    fridge = next
  }

  thrown
}
