// Every dinner's draws from the jars, in the numbers that a vector's lanes hold.
//
// The scorer has a *column* for each jar, which holds its level after each first half. A *term* is
// a draw from one column, and its value in a lane is the price of the jars that had to be bought.
part proofs/terms

import ./batches { Batch, Dinner }
import ./jars { Draw, Jar, Jars, amount, drawn, is_draw }
import ./lanes { Lane, wraps }

// `opened` is 0 if the jar has no spare ones in stock. Otherwise it's how many jars the term opens
// if it empties the open one, and the next column has the spare ones.
pub type Term<T: Lane> {
  pub readonly column: T,
  pub readonly part: T,
  pub readonly price: T,
  pub readonly opened: T,
  pub readonly cents: ProofOnly<Int>,  // the price, which is negative if it cancels another term
  pub readonly draw: ProofOnly<Draw>,  // what it was made from
}
  claim wraps(@cents, @price) and @opened.int() >= 0

// A dinner's terms run from `start` to `end`, and `fixed` is the rest of what it costs.
pub data Span { start: u32, end: u32, fixed: Int }

// What the jar in a column holds when it's full, and what the column starts at.
pub data Column<T> { size: T, stock: T }

pub type Terms<T: Lane> {
  pub readonly all: List<Term<T>>,
  pub readonly spans: List<Span>,  // for each of the kitchen's recipes
  pub readonly columns: List<Column<T>>,
  pub readonly constant: Int,  // the score of a week with no dinners
  pub readonly jars: ProofOnly<Jars>,
  pub readonly column_of: ProofOnly<List<Size>>,  // for each jar
  pub readonly jar_in: ProofOnly<List<Size>>,     // for each column
}

// Lanes that go up to `largest` can hold every column's number, and every jar's price and level.
pub spec fn jars_fit(jars: Jars, largest: Int) -> Bool {
  4 * jars.all.size <= largest and every jar in jars.all {
    jar.price <= largest and jar.size <= largest and jar.stock.spare < largest
  }
}

// They can also hold the most that any core, or any menu's extras, could add to a score.
pub spec fn menus_fit(jars: Jars, seconds: Batch, largest: Int) -> Bool {
  every menu in 0..seconds.core_of.size {
    jars.menu_most(seconds.exact_core(menu)) <= largest
      and jars.menu_most(seconds.exact_extras(menu)) <= largest
  }
}

// Returns the largest number that a lane has to hold, to score these second halves.
pub fn largest_lane(jars: Jars, seconds: Batch) -> Int {
  claim jars_fit(jars, result) and menus_fit(jars, seconds, result)

  var largest = 4 * jars.all.size  // A jar has up to two columns, and a core may copy them.
  for jar in jars.all {
    largest = max(largest, max(jar.price, Int(max(jar.size, jar.stock.spare + 1))))
  }

  for core in seconds.cores { largest = max(largest, jars.most(core)) }
  for menu in 0..seconds.size() { largest = max(largest, jars.most(seconds.extras_of(menu))) }
  largest
}

inline fn Term.new<T: Lane>(jar: Jar, column: Size, draw: Draw) -> Term<T> {
  Term {
    column: T.low_bits(column),
    part: T.low_bits(draw.part),
    price: T.low_bits(jar.price),
    opened: T.low_bits(if jar.stock.spare > 0 { Int(draw.whole) + 1 } else { 0 }),
    cents: proof_only(jar.price),
    draw: proof_only(draw),
  }
}

pub fn Terms.new<T: Lane>(jars: Jars) -> Terms<T> {
  proved require jars.is_valid() and jars_fit(jars, T.largest)
  claim result.is_valid() and result.jars == jars

  var columns = List<Column<T>>(), column_of = List<Size>()
  spec var jar_in = List<Size>()
  for j, jar in jars.all {
    invariant column_of.size == j and jar_in.size == columns.size <= 2 * j
    invariant every k, column in column_of { has_columns(jars.all[k], k, column, columns, jar_in) }

    column_of.push(columns.size)
    size = T.low_bits(jar.size)
    columns.push(Column { size, stock: T.low_bits(jar.stock.rest) })
    spec jar_in = jar_in + [Size(j)]
    if jar.stock.spare > 0 {
      columns.push(Column { size, stock: T.low_bits(jar.stock.spare) })
      spec jar_in = jar_in + [Size(j)]
    }
  }

  all = jars.every_draw.map(draw => Term<T>.new(jars.all[draw.jar], column_of[draw.jar], draw))
  spans = jars.costs.map(cost => Span {
    start: u32(cost.first_draw),
    end: u32(cost.end_draw),
    fixed: cost.fixed,
  })

  Terms {
    all,
    spans,
    columns,
    constant: jars.constant,
    jars: proof_only(jars),
    column_of: proof_only(column_of),
    jar_in: proof_only(jar_in),
  }
}

pub inline fn Terms.of<T: Lane>(self, dinner: Dinner) -> [Term<T>] {
  claim dinner < @spans.size and result == @exact_terms(dinner)

  @all[@spans[dinner].start..@spans[dinner].end]
}

// Returns what these dinners cost, apart from their terms.
pub inline fn Terms.fixed<T: Lane>(self, dinners: [Dinner]) -> Int {
  claim if @has_dinners() { result == @jars.menu_fixed(dinners) }

  dinners.sum(dinner => @spans[dinner].fixed)
}

pub inline fn Term.zero<T: Lane>() -> Term<T> {
  zero = T.low_bits(0)
  Term {
    column: zero,
    part: zero,
    price: zero,
    opened: zero,
    cents: proof_only(0),
    draw: proof_only(Draw { jar: 0, whole: 0, part: 0 }),
  }
}

// Returns the term that cancels this one.
pub inline fn Term.negated<T: Lane>(self) -> Term<T> {
  claim if @cents >= 0 { result.cancels(self) }

  Term { ..self, price: T.low_bits(-@price.int()), cents: proof_only(0 -% @cents) }
}

// Returns the same draw from another column.
pub inline fn Term.moved<T: Lane>(self, column: T) -> Term<T> {
  claim result.is_moved(self, column)

  Term { ..self, column }
}

// Adds another draw from the same jar, which holds `size`. Returns any fixed cost that this
// reveals.
pub inline fn Term.absorb<T: Lane>(
  edit self,
  other: Term<T>,
  size: Int,
  jar: ProofOnly<Jar>,
  had: ProofOnly<Load>,
) -> Int {
  spec sum = had.amount + other.draw.whole * jar.size + other.draw.part
  proved require size == jar.size <= T.largest and sum < T.largest * jar.size
  proved require @takes(jar, had.amount)
    and other.takes(jar, other.draw.whole * jar.size + other.draw.part)
  proved require other.draw.part < jar.size and other.draw.whole <= jar.stock.spare
  claim @column == old @column and @draw == old @draw
  claim @takes(jar, sum) and result == jar.carried(sum) - jar.carried(had.amount)

  part = @part.int() + other.part.int()
  carry = Int(part >= size)
  @part = T.low_bits(part - carry * size)
  if other.opened == 0 { return carry * other.price.int() }
  @opened = T.low_bits(@opened.int() + other.opened.int() - 1 + carry)
  0
}
