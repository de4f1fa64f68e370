// What a term is worth in a lane, and why that's the price of the jars that its draw buys.
part of terms

// The jar at position `j` is in these columns, which no other jar has.
pub spec fn has_columns<T: Lane>(
  jar: Jar,
  j: Int,
  column: Size,
  columns: [Column<T>],
  jar_in: [Size],
) -> Bool {
  column + jar.width() <= columns.size == jar_in.size
    and jar_in[column] == j
    and columns[column].size.int() == jar.size
    and columns[column].stock.int() == jar.stock.rest
    and (jar.stock.spare == 0
      or jar_in[column + 1] == j and columns[column + 1].stock.int() == jar.stock.spare)
}

// The term draws so much from this jar. Any whole jars that are sure to be bought are left out.
pub spec fn Term.takes<T: Lane>(self, jar: Jar, wanted: Int) -> Bool {
  opaque
  @cents == jar.price == @price.int()
    and wanted >= 0
    and @part.int() == wanted % jar.size
    and @opened.int() == if jar.stock.spare > 0 { wanted / jar.size + 1 } else { 0 }
}

// The term stands for its own draw, from that jar's own column.
pub spec fn Terms.has_term<T: Lane>(self, term: Term<T>) -> Bool {
  draw = term.draw
  is_draw(@jars.all, draw)
    and draw.jar < @column_of.size
    and term.column.int() == @column_of[draw.jar]
    and term.cents >= 0
    and term.takes(@jars.all[draw.jar], amount(@jars.all, draw))
}

pub spec fn Terms.has_layout<T: Lane>(self) -> Bool {
  @column_of.size == @jars.all.size
    and @columns.size <= 2 * @jars.all.size
    and 4 * @jars.all.size <= T.largest
    and every j, column in @column_of {
      has_columns(@jars.all[j], j, column, @columns, @jar_in) and @jars.all[j].size <= T.largest
    }
}

pub spec fn Terms.has_dinners<T: Lane>(self) -> Bool {
  opaque
  @jars.is_valid()
    and @all.size == @jars.every_draw.size
    and @spans.size == @jars.costs.size
    and (every i, term in @all { term.draw == @jars.every_draw[i] and @has_term(term) })
    and every dinner, span in @spans {
      cost = @jars.costs[dinner]
      span.start == cost.first_draw and span.end == cost.end_draw and span.fixed == cost.fixed
    }
}

pub spec fn Terms.is_valid<T: Lane>(self) -> Bool {
  @has_layout() and @has_dinners() and @constant == @jars.constant
}

pub spec fn Terms.exact_terms<T: Lane>(self, dinner: Int) -> [Term<T>] {
  if not (0 <= dinner < @spans.size) { return [] }
  span = @spans[dinner]
  if span.start <= span.end <= @all.size { @all[span.start..span.end] } else { [] }
}

pub proof fn Terms.dinner_is_right<T: Lane>(self, dinner: Dinner) {
  require @has_dinners(), dinner < @spans.size

  spec draws = @jars.dinner_draws(dinner)
  claim dinner < @jars.costs.size and @spans[dinner].fixed == @jars.costs[dinner].fixed
  claim @spans[dinner].start <= @spans[dinner].end <= @all.size
  claim @exact_terms(dinner).size == draws.size
  claim every i, term in @exact_terms(dinner) { term.draw == draws[i] and @has_term(term) }
  claim jars.are_one_dinner(@jars.all, draws, @jars.costs[dinner].most)
}

// `levels` has what each column holds in one lane.
pub spec fn level(levels: [Int], column: Int) -> Int { levels.get(column) else 0 }

// The column has the jar's level, after `used` was drawn from it.
pub spec fn holds(levels: [Int], column: Int, jar: Jar, used: Int) -> Bool {
  level(levels, column) == jar.rest(used)
    and (jar.stock.spare == 0 or level(levels, column + 1) == jar.spare(used))
}

// How many jars the term buys, given what's in its column and the next.
pub spec fn Term.buys<T: Lane>(self, rest: Int, spare: Int) -> Int {
  runs_out = if rest < @part.int() { 1 } else { 0 }
  if @opened.int() == 0 { runs_out } else { max(@opened.int() - 1 + runs_out - spare, 0) }
}

pub spec fn Term.worth<T: Lane>(self, levels: [Int]) -> Int {
  opaque
  @cents * @buys(level(levels, @column.int()), level(levels, @column.int() + 1))
}

pub spec fn total<T: Lane>(terms: [Term<T>], levels: [Int]) -> Int {
  terms.sum(term => term.worth(levels))
}

// What a term does to its jar.
pub proof fn Term.draws_exactly<T: Lane>(self, jar: Jar, wanted: Int, used: Int) {
  require @takes(jar, wanted), used >= 0

  spec runs_out = jar.rest(used) < @part.int()
  claim @cents == @price.int() == jar.price and (@opened.int() == 0) == (jar.stock.spare == 0)
  claim 0 <= @part.int() < jar.size
  claim jar.gain(used, wanted)
    == jar.price * @buys(jar.rest(used), jar.spare(used)) + jar.carried(wanted)
  claim jar.rest(used + wanted)
    == jar.rest(used) - @part.int() + if runs_out { jar.size } else { 0 }
  claim jar.stock.spare == 0
    or jar.spare(used + wanted)
      == max(jar.spare(used) - @opened.int() + if runs_out { 0 } else { 1 }, 0)

  jar.step(used, wanted / jar.size, wanted % jar.size)
}

pub proof fn Term.is_worth_its_jars<T: Lane>(
  self,
  jar: Jar,
  wanted: Int,
  levels: [Int],
  used: Int,
) {
  require @takes(jar, wanted), used >= 0, holds(levels, @column.int(), jar, used)
  claim @worth(levels) + jar.carried(wanted) == jar.gain(used, wanted)

  @draws_exactly(jar, wanted, used)
}

// One lane, at some point in its scoring: the draws so far, and what's in each column.
pub spec data World { before: List<Draw>, levels: List<Int> }

// Each jar's own column has its level.
pub spec fn Terms.is_home<T: Lane>(self, world: World) -> Bool {
  opaque
  every j, jar in @jars.all {
    j < @column_of.size
      and holds(world.levels, @column_of[j], jar, drawn(@jars.all, world.before, j))
  }
}

// These are the same draw, from the same column or another.
pub spec fn Term.is_like<T: Lane>(self, other: Term<T>) -> Bool {
  @part == other.part and @opened == other.opened and @draw == other.draw
}

pub spec fn Term.cancels<T: Lane>(self, other: Term<T>) -> Bool {
  @is_like(other) and @column == other.column and @cents == -other.cents
}

pub spec fn Term.is_moved<T: Lane>(self, other: Term<T>, column: T) -> Bool {
  @is_like(other) and @column == column and @cents == other.cents and @price == other.price
}

// How much these terms' draws take from one jar.
pub spec fn taken<T: Lane>(jars: [Jar], terms: [Term<T>], jar: Int) -> Int {
  claim result >= 0

  terms.sum(term => if term.draw.jar == jar { amount(jars, term.draw) } else { 0 })
}

pub spec fn Terms.menu_terms<T: Lane>(self, dinners: [Dinner]) -> [Term<T>] {
  opaque

  claim if dinners.is_empty() { result.is_empty() }

  dinners.flat_map(dinner => @exact_terms(dinner))
}

pub proof fn Terms.terms_step<T: Lane>(self, dinners: [Dinner], at: Int) {
  require 0 <= at < dinners.size
  claim @menu_terms(dinners[..at + 1]) == @menu_terms(dinners[..at]) + @exact_terms(dinners[at])
}

pub proof fn taken_is_drawn<T: Lane>(jars: [Jar], terms: [Term<T>], draws: [Draw], jar: Int) {
  require terms.size == draws.size, every i, term in terms { term.draw == draws[i] }
  claim taken(jars, terms, jar) == drawn(jars, draws, jar)

  if terms.size > 0 {
    taken_is_drawn(jars, terms[..terms.size - 1], draws[..terms.size - 1], jar)
  }
}

pub proof fn Terms.menu_is_taken<T: Lane>(self, dinners: [Dinner], jar: Int) {
  require @has_dinners()
  claim taken(@jars.all, @menu_terms(dinners), jar)
    == drawn(@jars.all, @jars.menu_draws(dinners), jar)

  if dinners.last() is some(last) {
    @menu_is_taken(dinners[..dinners.size - 1], jar)
    @terms_step(dinners, dinners.size - 1)
    taken_is_drawn(@jars.all, @exact_terms(last), @jars.dinner_draws(last), jar)
  }
}

pub proof fn Terms.has_valid_jars<T: Lane>(self) {
  require @has_dinners()
  claim @jars.is_valid() and every term in @all { @has_term(term) }
}

pub proof fn Terms.never_draws_twice<T: Lane>(self, dinner: Dinner, at: Int) {
  require @has_dinners(), 0 <= at < @exact_terms(dinner).size
  claim taken(@jars.all, @exact_terms(dinner)[..at], @exact_terms(dinner)[at].draw.jar) == 0

  @dinner_is_right(dinner)
}

// An amount that may not fit in an Int.
pub spec data Load { amount: Int }

pub proof fn Terms.terms_join<T: Lane>(self, a: [Dinner], b: [Dinner]) {
  claim @menu_terms(a + b) == @menu_terms(a) + @menu_terms(b)
}
