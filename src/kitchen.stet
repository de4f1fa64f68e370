// What the family tells us: their nights, what the shop sells, what they have and what they cook.
part proofs/kitchen

pub const max_nights = 7

// These two limits are far beyond any household's needs, and keep a week's sums within an Int.
pub const max_grams = 1_000_000
pub const max_cents = 100_000_000

pub type Grams = Int where 0 <= it <= max_grams
pub type PackageGrams = Int where 1 <= it <= max_grams
pub type Cents = Int where 0 <= it <= max_cents
pub type Days = Int where 0 <= it <= 365

// `minutes` is the time that we have to cook, or none if we're out.
pub data Night { name: Text, minutes: Size? }

pub fn Night.is_out(self) -> Bool { @minutes is none }

pub data Ingredient {
  name: Text,
  package: PackageGrams,
  price: Cents,  // for one package
  stock: Grams = 0,
  keeps: Bool = false,  // Its leftovers are still good next week.
  is_excluded: Bool = false,
  lasts: Days? = none,  // how many more nights a package is good for, after the one it's opened on

  // For each night, how much of the stock has its last night by then, if no more is opened.
  due: [Grams; max_nights] = [0; max_nights],
} where every grams in due { grams <= stock }

// Food that has no life of its own outlasts any week.
pub fn Ingredient.life(self) -> Days { @lasts else max_nights }

// Returns whether any of it has a last night.
pub fn Ingredient.ages(self) -> Bool { @lasts is not none or @due.any(grams => grams > 0) }

// Adds a pantry line. Its whole packages are sealed, and the rest is opened on the first night.
pub fn Ingredient.add_stock(edit self, grams: Grams, use_by: Size?) {
  require @stock + grams <= max_grams
  claim @stock == old @stock + grams

  // All of the line is due by its date, and its opened part by the end of its life.
  claim every night, due in @due {
    is_past_date = use_by is some(last_night) and last_night <= night
    is_past_life = @lasts is some(days) and days <= night
    due - (old @due)[night]
      == if is_past_date { grams } else if is_past_life { grams % @package } else { 0 }
  }

  @stock += grams
  for night in 0..max_nights {
    if use_by is some(last_night) and last_night <= night {
      @due[night] += grams
    } else if @life() <= night {
      @due[night] += grams % @package
    }
  }
}

// `ingredient` is a position in the kitchen's ingredients.
pub data Portion { ingredient: Size, grams: Grams }
pub data Recipe { name: Text, minutes: Size, portions: List<Portion> }
pub data Kitchen { nights: List<Night>, ingredients: List<Ingredient>, recipes: List<Recipe> }

// The dinners for a run of nights, in order, as positions in the kitchen's recipes. A night out has
// no place in it.
pub type Menu = List<Size>

pub fn Kitchen.dinner_count(self) -> Size { @nights.count(night => not night.is_out()) }

// Returns how many dinners are in the first half of the week. It gets the odd one.
pub fn Kitchen.first_half_size(self) -> Size { @dinner_count().ceil_div(2) }

// Returns the minutes that we have for each of the week's dinners.
pub fn Kitchen.cooking_times(self) -> List<Size> {
  claim result.size == @dinner_count()

  @nights.filter_map(night => night.minutes)
}

// Returns the night on which a week's dinner at this position is cooked, or none if it has fewer.
pub fn Kitchen.night_of(self, at: Size) -> Size? {
  claim (result is not none) == (at < @dinner_count())
  claim if result is some(night) {
    night < @nights.size and @nights[night].minutes is not none and @dinners_before(night) == at
  }

  var earlier = 0
  for night, each in @nights {
    if each.is_out() { continue }
    if earlier == at { return night }
    earlier += 1
  }

  none
}

// Returns the night before which we shop for the second half, or the week's end if we never do.
pub fn Kitchen.second_half_start(self) -> Size {
  claim result <= @nights.size and @dinners_before(result) == @first_half_size()

  @night_of(@first_half_size()) else @nights.size
}

// Returns which of a week's dinners is cooked on this night, or none if we're out.
pub fn Kitchen.dinner_on(self, dinners: [Size], night: Size) -> Size? {
  claim night < @nights.size and (result is none) == (@nights[night].minutes is none)
  claim result is none or result == dinners.get(@dinners_before(night))

  if @nights[night].is_out() { return none }
  dinners[@nights[..night].count(earlier => not earlier.is_out())]
}

pub fn Kitchen.ages(self) -> Bool { @ingredients.any(ingredient => ingredient.ages()) }

pub spec fn Recipe.exact_grams(self, ingredient: Int) -> Int {
  @portions.sum(portion => if portion.ingredient == ingredient { portion.grams } else { 0 })
}

// The amount of one ingredient that these dinners call for.
pub spec fn Kitchen.exact_grams(self, dinners: [Size], ingredient: Int) -> Int {
  dinners.sum(dinner => {
    if dinner < @recipes.size { @recipes[dinner].exact_grams(ingredient) } else { 0 }
  })
}

// How many of the nights before this one we cook on.
pub spec fn Kitchen.dinners_before(self, night: Int) -> Int {
  @nights[..night.clamp(0, @nights.size)].count(each => each.minutes is not none)
}

// The amount of one ingredient that each listed night uses. A night out is a day like any other,
// on which nothing is used.
pub spec fn Kitchen.nightly_grams(self, dinners: [Size], ingredient: Int) -> [Int] {
  opaque

  claim result.size == @nights.size and every grams in result { grams >= 0 }

  range_list(0, @nights.size).map(night => {
    if @nights[night].minutes is not none and dinners.get(@dinners_before(night)) is some(dinner) {
      @exact_grams([dinner], ingredient)
    } else {
      0
    }
  })
}

// Returns the grams that the dinners use of each of the kitchen's ingredients.
pub fn Kitchen.grams_used(self, dinners: [Size]) -> List<Size> {
  claim result.size == @ingredients.size
  claim every i in 0..result.size { result[i] == @exact_grams(dinners, i) }

  var used = List.filled(@ingredients.size, Size(0))
  for dinner in dinners { @recipes[dinner].add_grams(edit used) }

  used
}

pub fn Recipe.add_grams(self, edit used: List<Size>) {
  claim used.size == (old used).size
  claim every i in 0..used.size { used[i] == (old used)[i] + @exact_grams(i) }

  for portion in @portions { used[portion.ingredient] += portion.grams }
}

// Returns the most grams of each of the kitchen's ingredients that any one recipe uses.
pub fn Kitchen.most_in_a_dinner(self) -> List<Size> {
  claim result.size == @ingredients.size
  claim every i, most in result {
    every recipe in @recipes { recipe.exact_grams(i) <= most }
  }

  var most = List.filled(@ingredients.size, Size(0)), used = List.filled(@ingredients.size, Size(0))
  for r, recipe in @recipes {
    invariant every i in 0..used.size { used[i] == 0 }

    recipe.add_grams(edit used)
    for at, portion in recipe.portions {
      invariant every i in 0..used.size {
        every k in 0..r { @recipes[k].exact_grams(i) <= most[i] }
      }

      invariant every i in 0..used.size { recipe.exact_grams(i) <= max(most[i], used[i]) }
      invariant every i in 0..used.size {
        used[i] == 0 or recipe.portions[at..].any(each => each.ingredient == i)
      }

      i = portion.ingredient
      most[i] = max(most[i], replace(edit used[i], 0))
    }
  }

  most
}

pub proof fn Kitchen.grams_are_limited(self, dinners: [Size], ingredient: Int, most: Size) {
  require every recipe in @recipes { recipe.exact_grams(ingredient) <= most }
  claim 0 <= @exact_grams(dinners, ingredient) <= most * dinners.size
}
