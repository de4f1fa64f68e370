// How a week's dinners are spread over the listed nights.
part of kitchen

// Each night on which we cook takes the next dinner, and a night out takes none.
pub proof fn Kitchen.dinners_go_on(self, night: Size) {
  require night < @nights.size
  claim @dinners_before(night + 1)
    == @dinners_before(night) + Int(@nights[night].minutes is not none)
  claim 0 <= @dinners_before(night) <= @dinners_before(night + 1) <= @dinner_count()
  claim if @nights[night].minutes is some(minutes) {
    @cooking_times().get(@dinners_before(night)) == minutes
  }

  (before, after) = (@nights[..night], @nights[night + 1..])
  prove @nights == before + [@nights[night]] + after
  prove before.filter_map(each => each.minutes).size == @dinners_before(night)
  prove @cooking_times()
    == before.filter_map(each => each.minutes)
      + [@nights[night]].filter_map(each => each.minutes)
      + after.filter_map(each => each.minutes)
}

// Nights out add nothing to a total, so the first nights add up to what their dinners do.
pub proof fn Kitchen.nights_add_up(
  self,
  dinners: [Size],
  ingredient: Int,
  nights: Size,
  f: fn(Int) -> Int,
) {
  spec cooked = dinners[..min(@dinners_before(nights), dinners.size)]

  require nights <= @nights.size, f(0) == 0

  claim @nightly_grams(dinners, ingredient)[..nights].sum(f)
    == cooked.sum(dinner => f(@exact_grams([dinner], ingredient)))

  decreases nights

  if nights > 0 {
    @nights_add_up(dinners, ingredient, nights - 1, f)
    @dinners_go_on(nights - 1)
  }
}

pub proof fn Kitchen.week_adds_up(self, dinners: [Size], ingredient: Int) {
  require dinners.size <= @dinner_count()
  claim @nightly_grams(dinners, ingredient).sum() == @exact_grams(dinners, ingredient)

  @nights_add_up(dinners, ingredient, @nights.size, grams => grams)
}

// What the first nights use doesn't depend on the dinners that come later.
pub proof fn Kitchen.starts_alike(
  self,
  start: [Size],
  dinners: [Size],
  ingredient: Int,
  nights: Size,
) {
  require nights <= @nights.size, start.is_prefix_of(dinners), @dinners_before(nights) <= start.size
  claim @nightly_grams(dinners, ingredient)[..nights] == @nightly_grams(start, ingredient)[..nights]
  decreases nights

  if nights > 0 { @starts_alike(start, dinners, ingredient, nights - 1) }
}
