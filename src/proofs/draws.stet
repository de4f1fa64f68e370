// What draws from jars cost, in any order. The claims about vectors are all in these terms.
part of jars

// How many of a jar have to be bought, if `used` is drawn from it in all.
pub spec fn Jar.bought(self, used: Int) -> Int {
  opaque

  claim result >= 0

  max(used - @on_hand(), 0).ceil_div(@size)
}

pub spec fn Jar.on_hand(self) -> Int { @stock.spare * @size + @stock.rest }

// What's then in the open jar, and how many full ones are left.
pub spec fn Jar.rest(self, used: Int) -> Int {
  opaque

  claim 0 <= result < @size

  (@on_hand() + @bought(used) * @size - used).floor_mod(@size)
}

pub spec fn Jar.spare(self, used: Int) -> Int {
  opaque

  claim 0 <= result and (used < 0 or result <= @stock.spare)

  (@on_hand() + @bought(used) * @size - used).floor_div(@size)
}

// What drawing `more` adds to the price.
pub spec fn Jar.gain(self, used: Int, more: Int) -> Int {
  opaque
  @price * (@bought(used + more) - @bought(used))
}

// The part of that which is certain, and so is kept out of the lanes.
pub spec fn Jar.carried(self, more: Int) -> Int {
  opaque
  if @stock.spare > 0 { 0 } else { @price * (more / @size) }
}

// How many columns it takes.
pub spec fn Jar.width(self) -> Int {
  if @stock.spare > 0 { 2 } else { 1 }
}

// One more draw takes no division, if the jar's level is known.
pub proof fn Jar.step(self, used: Int, whole: Int, part: Int) {
  require used >= 0, whole >= 0, 0 <= part < @size

  spec after = used + whole * @size + part
  spec runs_out = @rest(used) < part
  spec opened = if runs_out { whole + 1 } else { whole }
  claim @bought(after) == @bought(used) + max(opened - @spare(used), 0)
  claim @rest(after) == @rest(used) - part + if runs_out { @size } else { 0 }
  claim @spare(after) == max(@spare(used) - opened, 0)

  rest = @rest(used) - part + if runs_out { @size } else { 0 }
  @level_is_unique(
    after,
    @bought(used) + max(opened - @spare(used), 0),
    max(@spare(used) - opened, 0),
    rest,
  )
}

spec fn Jar.is_level(self, used: Int, bought: Int, spare: Int, rest: Int) -> Bool {
  bought >= 0
    and spare >= 0
    and (bought == 0 or spare == 0)
    and 0 <= rest < @size
    and @on_hand() + bought * @size == used + spare * @size + rest
}

proof fn Jar.level_is_unique(self, used: Int, bought: Int, spare: Int, rest: Int) {
  require @is_level(used, bought, spare, rest)
  claim bought == @bought(used) and spare == @spare(used) and rest == @rest(used)
}

pub spec fn amount(jars: [Jar], draw: Draw) -> Int {
  claim result >= 0

  if draw.jar < jars.size { draw.whole * jars[draw.jar].size + draw.part } else { 0 }
}

// How much these draws take from one jar.
pub spec fn drawn(jars: [Jar], draws: [Draw], jar: Int) -> Int {
  claim result >= 0

  draws.sum(draw => if draw.jar == jar { amount(jars, draw) } else { 0 })
}

// The price of all the jars that have to be bought for these draws.
pub spec fn price_of(jars: [Jar], draws: [Draw]) -> Int {
  opaque
  range_list(0, jars.size).sum(j => jars[j].price * jars[j].bought(drawn(jars, draws, j)))
}

// The most that these draws can add to that price.
pub spec fn most_of(jars: [Jar], draws: [Draw]) -> Int {
  claim result >= 0

  draws.sum(draw => if draw.jar < jars.size { (draw.whole + 1) * jars[draw.jar].price } else { 0 })
}

pub spec fn is_draw(jars: [Jar], draw: Draw) -> Bool {
  draw.jar < jars.size
    and draw.part < jars[draw.jar].size
    and draw.whole <= jars[draw.jar].stock.spare
}

// A dinner never draws twice from one jar.
pub spec fn are_one_dinner(jars: [Jar], draws: [Draw], most: Int) -> Bool {
  opaque
  most == most_of(jars, draws) and every k, draw in draws {
    is_draw(jars, draw) and drawn(jars, draws[..k], draw.jar) == 0
  }
}

pub spec fn Jars.is_valid(self) -> Bool {
  opaque
  (every draw in @every_draw { is_draw(@all, draw) }) and every cost in @costs {
    cost.first_draw <= cost.end_draw <= @every_draw.size
      and are_one_dinner(@all, @every_draw[cost.first_draw..cost.end_draw], cost.most)
  }
}

// A position that isn't a recipe's stands for a dinner that uses nothing.
pub spec fn Jars.dinner_draws(self, dinner: Int) -> [Draw] {
  if not (0 <= dinner < @costs.size) { return [] }
  cost = @costs[dinner]
  if cost.first_draw <= cost.end_draw <= @every_draw.size {
    @every_draw[cost.first_draw..cost.end_draw]
  } else {
    []
  }
}

pub spec fn Jars.menu_draws(self, dinners: [Dinner]) -> [Draw] {
  opaque
  dinners.flat_map(dinner => @dinner_draws(dinner))
}

pub spec fn Jars.menu_fixed(self, dinners: [Dinner]) -> Int {
  dinners.sum(dinner => if dinner < @costs.size { @costs[dinner].fixed } else { 0 })
}

pub spec fn Jars.menu_most(self, dinners: [Dinner]) -> Int {
  dinners.sum(dinner => if dinner < @costs.size { @costs[dinner].most } else { 0 })
}

pub spec fn Jars.score(self, dinners: [Dinner]) -> Int {
  @constant + @menu_fixed(dinners) + price_of(@all, @menu_draws(dinners))
}

pub spec fn as_menu(dinners: [Dinner]) -> [Size] { dinners.map(dinner => Size(dinner)) }

// Any dinners score the same from the jars as they do in the plain way.
pub spec fn Jars.gives_scores_of(self, kitchen: Kitchen, weight: Int) -> Bool {
  opaque
  every run: Run {
    @score(run.dinners) == scores.base_score(kitchen, weight, as_menu(run.dinners))
  }
}

// Any number of dinners.
pub spec data Run { dinners: List<Dinner> }

pub proof fn price_step(jars: [Jar], before: [Draw], draw: Draw) {
  require draw.jar < jars.size

  spec jar = jars[draw.jar]
  spec used = drawn(jars, before, draw.jar)
  claim price_of(jars, before + [draw]) - price_of(jars, before)
    == jar.price * (jar.bought(used + amount(jars, draw)) - jar.bought(used))

  sum_differs_at(
    range_list(0, jars.size),
    draw.jar,
    j => jars[j].price * jars[j].bought(drawn(jars, before + [draw], j)),
    j => jars[j].price * jars[j].bought(drawn(jars, before, j)),
  )
}

pub proof fn nothing_is_free(jars: [Jar]) {
  claim price_of(jars, []) == 0

  prove every jar in jars { jar.bought(0) == 0 }
}

pub proof fn Jars.draws_join(self, a: [Dinner], b: [Dinner]) {
  claim @menu_draws(a + b) == @menu_draws(a) + @menu_draws(b)
}

pub proof fn Jars.draws_step(self, dinners: [Dinner], at: Int) {
  require 0 <= at < dinners.size
  claim @menu_draws(dinners[..at + 1]) == @menu_draws(dinners[..at]) + @dinner_draws(dinners[at])
}

// What these draws add to the price, after those `before` them.
pub spec fn gain_of(jars: [Jar], before: [Draw], draws: [Draw]) -> Int {
  price_of(jars, before + draws) - price_of(jars, before)
}

// *Loads* say how much is drawn from each jar, so they're the same for draws in any order.
pub spec fn loads_of(jars: [Jar], draws: [Draw]) -> [Int] {
  opaque

  claim result.size == jars.size and every j, load in result { load == drawn(jars, draws, j) }

  range_list(0, jars.size).map(j => drawn(jars, draws, j))
}

// What some loads add to the price, in two parts: the one that's certain, and the one in a lane.
pub spec fn carried_of(jars: [Jar], loads: [Int]) -> Int {
  opaque
  range_list(0, jars.size).sum(j => jars[j].carried(loads.get(j) else 0))
}

pub spec fn lane_gain_of(jars: [Jar], before: [Draw], loads: [Int]) -> Int {
  opaque
  range_list(0, jars.size).sum(j => jars[j].lane_gain(drawn(jars, before, j), loads.get(j) else 0))
}

pub spec fn Jar.lane_gain(self, used: Int, more: Int) -> Int { @gain(used, more) - @carried(more) }

pub proof fn no_loads(jars: [Jar], before: [Draw]) {
  claim carried_of(jars, loads_of(jars, [])) == 0
    and lane_gain_of(jars, before, loads_of(jars, [])) == 0

  prove every j, jar in jars {
    jar.gain(drawn(jars, before, j), 0) == 0 and jar.carried(0) == 0
  }
}

pub proof fn load_changes(jars: [Jar], before: [Draw], loads: [Int], j: Int, load: Int) {
  require 0 <= j < jars.size == loads.size

  spec after = loads.with_item_at(j, load)
  spec used = drawn(jars, before, j)
  claim carried_of(jars, after) - jars[j].carried(load)
    == carried_of(jars, loads) - jars[j].carried(loads[j])
  claim lane_gain_of(jars, before, after) - jars[j].lane_gain(used, load)
    == lane_gain_of(jars, before, loads) - jars[j].lane_gain(used, loads[j])

  sum_differs_at(
    range_list(0, jars.size),
    j,
    k => jars[k].carried(after.get(k) else 0),
    k => jars[k].carried(loads.get(k) else 0),
  )
}

proof fn Jar.gain_is_limited(self, used: Int, more: Int) {
  require used >= 0, more >= 0
  claim 0 <= @carried(more) <= @gain(used, more)
}

pub proof fn gain_step(jars: [Jar], before: [Draw], draw: Draw) {
  require draw.jar < jars.size
  claim price_of(jars, before + [draw]) - price_of(jars, before)
    == jars[draw.jar].gain(drawn(jars, before, draw.jar), amount(jars, draw))

  price_step(jars, before, draw)
}

proof fn gain_is_at_most(jars: [Jar], before: [Draw], draws: [Draw]) {
  require every draw in draws { is_draw(jars, draw) }
  claim gain_of(jars, before, draws) <= most_of(jars, draws)

  if draws.last() is some(last) {
    earlier = draws[..draws.size - 1]
    jar = jars[last.jar]
    used = drawn(jars, before + earlier, last.jar)
    gain_is_at_most(jars, before, earlier)
    price_step(jars, before + earlier, last)
    jar.step(used, last.whole, last.part)
  }
}

proof fn gain_is_split(jars: [Jar], before: [Draw], draws: [Draw]) {
  spec loads = loads_of(jars, draws)
  claim gain_of(jars, before, draws) == lane_gain_of(jars, before, loads) + carried_of(jars, loads)

  prove every j, jar in jars {
    jar.price * jar.bought(drawn(jars, before + draws, j))
      == jar.price * jar.bought(drawn(jars, before, j))
        + jar.lane_gain(drawn(jars, before, j), loads.get(j) else 0)
        + jar.carried(loads.get(j) else 0)
  }
}

pub proof fn Jars.menu_is_valid(self, dinners: [Dinner]) {
  require @is_valid()
  claim every draw in @menu_draws(dinners) { is_draw(@all, draw) }
  claim most_of(@all, @menu_draws(dinners)) == @menu_most(dinners)

  if dinners.last() is some(last) { @menu_is_valid(dinners[..dinners.size - 1]) }
}

// The part of a menu's price that a lane adds up is never negative, and never above `menu_most`.
pub proof fn Jars.lane_gain_fits(self, before: [Draw], dinners: [Dinner]) {
  require @is_valid()

  spec draws = @menu_draws(dinners)
  spec loads = loads_of(@all, draws)
  claim gain_of(@all, before, draws) == lane_gain_of(@all, before, loads) + carried_of(@all, loads)
  claim 0 <= lane_gain_of(@all, before, loads) <= @menu_most(dinners)

  @menu_is_valid(dinners)
  gain_is_at_most(@all, before, draws)
  gain_is_split(@all, before, draws)
  prove every j, jar in @all {
    0 <= jar.carried(loads[j]) <= jar.gain(drawn(@all, before, j), loads[j])
  } by {
    jar.gain_is_limited(drawn(@all, before, j), loads[j])
  }
}

proof fn drawn_is_limited(jars: [Jar], draws: [Draw], j: Int) {
  require 0 <= j < jars.size, every draw in draws { is_draw(jars, draw) }
  claim drawn(jars, draws, j) == 0 or drawn(jars, draws, j) < most_of(jars, draws) * jars[j].size

  if draws.last() is some(last) {
    earlier = draws[..draws.size - 1]
    drawn_is_limited(jars, earlier, j)
  }
}

// So a lane can also count the jars that the menu opens.
pub proof fn Jars.loads_fit(self, dinners: [Dinner], largest: Int) {
  require @is_valid(), @menu_most(dinners) <= largest, largest >= 1
  claim every j, jar in @all { drawn(@all, @menu_draws(dinners), j) < largest * jar.size } by {
    @menu_is_valid(dinners)
    drawn_is_limited(@all, @menu_draws(dinners), j)
  }
}
