// Turns a batch of second halves into the steps that score them against any first halves.
//
// The scorer has a *column* for each jar, which holds its level after each first half. A *term*
// draws from one column without changing it, and gives the price of what had to be bought. A second
// half is a sum of terms, and most of those can be shared:
//
// - A core is drawn once for all of its menus, into columns of its own.
// - A dinner's terms are added up once, as its *row*, for all the menus that have it as an extra.
//   A row is wrong about a jar that the menu's other dinners draw from too. So for those few jars,
//   the menu takes the row's term back and adds the right one.
// - *Common* jars, which most menus would have to take back, are left out of the rows.
import parallel
import ./batches { Batch, Dinner }
import ./jars { Jars }
import ./lanes { Lane }

// A core with more menus than this gets several groups, so that threads can share the planning.
const group_size = 512

// `opened` is 0 if the jar has no spare ones in stock. Otherwise it's how many jars the term opens
// if it empties the open one, and the next column has the spare ones.
pub data Term<T> { column: T, part: T, price: T, opened: T }

// A core's term, which also writes the level that it leaves to the column `to`.
pub data CoreTerm<T> { term: Term<T>, to: Size }

// A second half. Its score is `fixed`, plus its core, its rows and its terms.
pub data Entry { menu: u32, row: u32, first_term: u32, end_term: u32, fixed: Int }

// Second halves that have the same core.
pub data Group<T> {
  core: List<CoreTerm<T>>,
  entries: List<Entry>,
  more_rows: List<u32>,  // for each entry's extras after the first
  terms: List<Term<T>>,
}

// A dinner's terms run from `start` to `end`, with those for common jars before `middle`.
pub data Span { start: u32, middle: u32, end: u32, row: u32, fixed: Int }

// The terms of every dinner.
pub data Dinners<T> {
  terms: List<Term<T>>,
  spans: List<Span>,        // for each of the kitchen's recipes
  with_rows: List<Dinner>,  // Row 0 is empty, and these have the rest.
  sizes: List<T>,           // of the jar in each column
}

pub data Plan<T> {
  dinners: Dinners<T>,
  groups: List<Group<T>>,
  more_rows: Size,     // how many each entry has
  column_count: Size,  // including those that the cores write
}

// Returns the largest number that a lane has to hold, to score these second halves.
pub fn largest_lane(jars: Jars, seconds: Batch) -> Int {
  var largest = 2 * jars.column_count  // A core may copy every column.
  for jar in jars.all {
    largest = max(largest, max(jar.price, Int(max(jar.size, jar.stock.spare + 1))))
  }

  for core in seconds.cores {
    largest = max(largest, core.sum(dinner => jars.costs[dinner].most))
  }

  for menu in 0..seconds.size() {
    largest = max(largest, seconds.extras_of(menu).sum(dinner => jars.costs[dinner].most))
  }

  largest
}

// Says which jars are common, from a sample of the menus. This only affects the speed. Leaving a
// jar out of the rows costs each of its draws one term, and putting it in costs two whenever
// another of the menu's dinners draws from it.
fn common_jars(jars: Jars, seconds: Batch, menus: [u32]) -> List<Bool> {
  var draws = List.filled(jars.all.size, 0), samples = 0
  for i in 0..menus.size by 1 + menus.size / 100 {
    samples += 1
    for dinners in [
      seconds.core(menus[i]),
      seconds.extras_of(menus[i]).last_items(seconds.more_extras()),
    ] {
      for dinner in dinners {
        for draw in jars.draws(dinner) { draws[draw.jar] += 1 }
      }
    }
  }

  draws.map(count => 2 * count > samples)
}

fn Dinners.new<T: Lane>(jars: Jars, is_common: [Bool], extras: [Dinner]) -> Dinners<T> {
  var sizes = List.filled(jars.column_count, T.low_bits(0))
  for jar in jars.all { sizes[jar.column] = T.low_bits(jar.size) }

  zero = T.low_bits(0)
  var terms =
    List.filled(jars.every_draw.size, Term { column: zero, part: zero, price: zero, opened: zero })
  var spans = jars.costs.map(cost => {
    var front = cost.first_draw, back = cost.end_draw
    for draw in jars.every_draw[cost.first_draw..cost.end_draw] {
      jar = jars.all[draw.jar]
      term = Term {
        column: T.low_bits(jar.column),
        part: T.low_bits(draw.part),
        price: T.low_bits(jar.price),
        opened: T.low_bits(Int(jar.stock.spare > 0) * (Int(draw.whole) + 1)),
      }

      // Writing it at both ends needs no branch. The wrong one is overwritten later.
      (terms[front], terms[back - 1]) = (term, term)
      front += Int(is_common[draw.jar])
      back -= Int(not is_common[draw.jar])
    }

    Span {
      start: u32(cost.first_draw),
      middle: u32(front),
      end: u32(cost.end_draw),
      row: 0,
      fixed: cost.fixed,
    }
  })

  for dinner in extras { spans[dinner].row = 1 }
  var with_rows = List<Dinner>()
  for dinner, edit span in spans {
    if span.row == 0 { continue }
    with_rows.push(Dinner(dinner))
    span.row = u32(with_rows.size)
  }

  Dinners { terms, spans, with_rows, sizes }
}

// What a group's planner knows about the jar in one column.
type Usage {
  column: u32,     // where its level is, once the core has been drawn
  last_menu: u32,  // the last to have it in a row, counting from 1, or `in_core`
  in_row: u32,     // that row's term, or `taken_back`
  end_term: u32,   // just past the last term that draws from it
}

const in_core = u32.max_value()
const taken_back = u32.max_value()

// Collects the terms of one menu after another.
type Planner<T> { usages: List<Usage>, terms: List<Term<T>>, first_term: u32, fixed: Int }

// Two draws from one jar become a single term.
inline fn Planner.add<T: Lane>(edit self, sizes: [T], term: Term<T>) {
  edit usage = @usages[term.column.int()]
  if usage.end_term <= @first_term {
    @terms.push(Term { ..term, column: T.low_bits(usage.column) })
    usage.end_term = u32(@terms.size)
    return
  }

  edit other = @terms[usage.end_term - 1]
  size = sizes[term.column.int()].int()
  part = other.part.int() + term.part.int()
  carry = Int(part >= size)
  other.part = T.low_bits(part - carry * size)
  if term.opened == 0 {
    @fixed += carry * term.price.int()
  } else {
    other.opened = T.low_bits(other.opened.int() + term.opened.int() - 1 + carry)
  }
}

// Takes back a term that's in a row, and adds it again with the menu's other draws from its jar.
inline fn Planner.correct<T: Lane>(edit self, sizes: [T], term: Term<T>) {
  @terms.push(Term { ..term, price: T.low_bits(-term.price.int()) })
  @add(sizes, term)
}

inline fn Planner.add_extra<T: Lane>(edit self, dinners: Dinners<T>, span: Span, menu: u32) {
  @fixed += span.fixed
  for term in dinners.terms[span.start..span.middle] { @add(dinners.sizes, term) }
  for i in span.middle..span.end {
    term = dinners.terms[i]
    edit usage = @usages[term.column.int()]
    if usage.last_menu < menu {
      (usage.last_menu, usage.in_row) = (menu, u32(i))
      continue
    }

    earlier = replace(edit usage.in_row, taken_back)
    if earlier != taken_back { @correct(dinners.sizes, dinners.terms[earlier]) }
    @correct(dinners.sizes, term)
  }
}

fn Planner.draw_core<T: Lane>(edit self, dinners: Dinners<T>, core: [Dinner]) -> List<CoreTerm<T>> {
  for dinner in core {
    span = dinners.spans[dinner]
    @fixed += span.fixed
    for term in dinners.terms[span.start..span.end] { @add(dinners.sizes, term) }
  }

  var free = dinners.sizes.size
  @terms.take().map(term => {
    to = free
    free += if term.opened == 0 { 1 } else { 2 }
    @usages[term.column.int()] = Usage {
      column: u32(to),
      last_menu: in_core,
      in_row: taken_back,
      end_term: 0,
    }

    CoreTerm { term, to }
  })
}

fn Group.new<T: Lane>(dinners: Dinners<T>, seconds: Batch, menus: [u32]) -> Group<T> {
  usages = List.filled_by(dinners.sizes.size, column => {
    Usage { column: u32.wrap(column), last_menu: 0, in_row: taken_back, end_term: 0 }
  })

  var planner = Planner<T> { usages, terms: [], first_term: 0, fixed: 0 }
  core = planner.draw_core(dinners, seconds.core(menus[0]))
  core_fixed = planner.fixed

  var more_rows = List<u32>()
  planner.terms.reserve(menus.size * (2 + 5 * seconds.extra_count))
  var entries = menus.map(menu => {
    (planner.first_term, planner.fixed) = (u32(planner.terms.size), core_fixed)
    var row: u32 = 0
    for i, dinner in seconds.extras_of(menu) {
      span = dinners.spans[dinner]
      planner.add_extra(dinners, span, menu + 1)
      if i == 0 { row = span.row } else { more_rows.push(span.row) }
    }

    Entry {
      menu,
      row,
      first_term: planner.first_term,
      end_term: u32(planner.terms.size),
      fixed: planner.fixed,
    }
  })

  // The scorer's loop over an entry's terms is only predicted if it's as long as the last one was.
  if more_rows.is_empty() {
    entries.sort_by_int(entry => entry.end_term - entry.first_term)
  }

  Group { core, entries, more_rows, terms: planner.terms }
}

// `largest_lane` has to fit in a T.
pub fn Plan.new<T: Lane>(jars: Jars, seconds: Batch) -> Plan<T> {
  menus = seconds.by_core()
  dinners = Dinners<T>.new(jars, common_jars(jars, seconds, menus), seconds.extras)
  var parts = List<[u32]>()
  for same_core in menus.chunks_by(menu => seconds.core_of[menu]) {
    for part in same_core.chunks(group_size) { parts.push(part) }
  }

  groups = parallel.map(parts, part => Group<T>.new(dinners, seconds, part))
  var column_count = jars.column_count
  for group in groups {
    if group.core.last() is some(last) { column_count = max(column_count, last.to + 2) }
  }

  Plan { dinners, groups, more_rows: seconds.more_extras(), column_count }
}
