// Every dinner's draws from the jars, in the numbers that a vector's lanes hold.
//
// The scorer has a *column* for each jar, which holds its level after each first half. A *term* is
// a draw from one column, and its value in a lane is the price of the jars that had to be bought.
import ./batches { Batch, Dinner }
import ./jars { Jars }
import ./lanes { Lane }

// `opened` is 0 if the jar has no spare ones in stock. Otherwise it's how many jars the term opens
// if it empties the open one, and the next column has the spare ones.
pub data Term<T> { column: T, part: T, price: T, opened: T }

// A dinner's terms run from `start` to `end`, and `fixed` is the rest of what it costs.
pub data Span { start: u32, end: u32, fixed: Int }

// What the jar in a column holds when it's full, and what the column starts at.
pub data Column<T> { size: T, stock: T }

pub data Terms<T> {
  all: List<Term<T>>,
  spans: List<Span>,  // for each of the kitchen's recipes
  columns: List<Column<T>>,
  constant: Int,  // the score of a week with no dinners
}

// Returns the largest number that a lane has to hold, to score these second halves.
pub fn largest_lane(jars: Jars, seconds: Batch) -> Int {
  var largest = 4 * jars.all.size  // A jar has up to two columns, and a core may copy them.
  for jar in jars.all {
    largest = max(largest, max(jar.price, Int(max(jar.size, jar.stock.spare + 1))))
  }

  for core in seconds.cores {
    largest = max(largest, core.sum(dinner => jars.costs[dinner].most))
  }

  var most = 0, count = 0
  for dinner in seconds.extras {
    (most, count) = (most + jars.costs[dinner].most, count + 1)
    largest = max(largest, most)
    if count == seconds.extra_count { (most, count) = (0, 0) }
  }

  largest
}

// These may only be used where `largest_lane` fits in a T.
pub fn Terms.new<T: Lane>(jars: Jars) -> Terms<T> {
  var columns = List<Column<T>>()
  column_of = jars.all.map(jar => {
    column = columns.size
    size = T.low_bits(jar.size)
    columns.push(Column { size, stock: T.low_bits(jar.stock.rest) })
    if jar.stock.spare > 0 {
      columns.push(Column { size, stock: T.low_bits(jar.stock.spare) })
    }

    column
  })

  all = jars.every_draw.map(draw => {
    jar = jars.all[draw.jar]
    Term {
      column: T.low_bits(column_of[draw.jar]),
      part: T.low_bits(draw.part),
      price: T.low_bits(jar.price),
      opened: T.low_bits(if jar.stock.spare > 0 { Int(draw.whole) + 1 } else { 0 }),
    }
  })

  spans = jars.costs.map(cost => Span {
    start: u32(cost.first_draw),
    end: u32(cost.end_draw),
    fixed: cost.fixed,
  })

  Terms { all, spans, columns, constant: jars.constant }
}

pub inline fn Terms.of<T: Lane>(self, dinner: Dinner) -> [Term<T>] {
  @all[@spans[dinner].start..@spans[dinner].end]
}

pub inline fn Term.zero<T: Lane>() -> Term<T> {
  zero = T.low_bits(0)
  Term { column: zero, part: zero, price: zero, opened: zero }
}

// Returns the term that cancels this one.
pub inline fn Term.negated<T: Lane>(self) -> Term<T> {
  Term { ..self, price: T.low_bits(-@price.int()) }
}
