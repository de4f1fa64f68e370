// Turns a batch of second halves into the steps that score them against any first halves.
//
// The scorer has a *column* for each jar, which holds its level after each first half. A *term*
// draws from one column without changing it, and gives the price of what had to be bought. A second
// half is a sum of terms, and most of those can be shared:
//
// - A core is drawn once for all of its menus, into columns of its own.
// - A dinner's terms are added up once, as its *row*, for all the menus that have it as an extra.
//   A row is wrong about a jar that the menu's other dinners draw from too. So for those few jars,
//   the menu takes the row's term back and adds the right one.
// - Jars that nearly every menu shares are left out of the rows, so there's nothing to take back.
import parallel
import ./batches { Batch, Dinner }
import ./jars { Draw, Jars }
import ./lanes { Lane }

// Large cores' menus are split into groups of this many, so that several cores can plan them.
const group_size = 512

// `opened` is 0 if the jar's stock has no spare ones. Otherwise it's one more than the whole jars
// that are drawn, and the next column has the spare ones.
pub data Term<T> { column: T, part: T, price: T, opened: T }

// A core's term, which also writes the level that it leaves to the column `to`.
pub data CoreTerm<T> { term: Term<T>, size: T, to: Size }

// A second half. Its terms end at `end_term`, and start where the last entry's end.
pub data Entry { menu: u32, end_term: u32, fixed: Int }

// Second halves that have the same core.
pub data Group<T> {
  core: List<CoreTerm<T>>,
  entries: List<Entry>,
  rows: List<u32>,  // for each extra of each entry
  terms: List<Term<T>>,
}

pub data Plan<T> {
  column_of: List<u32>,  // for each jar
  column_count: Size,    // including those that the cores write
  rows: List<List<Term<T>>>,
  rows_in_an_entry: Size,
  groups: List<Group<T>>,
}

// Returns the largest number that a lane has to hold, to score these second halves.
pub fn largest_lane(jars: Jars, seconds: Batch) -> Int {
  var largest = 4 * jars.all.size  // A jar has up to two columns, and a core may copy them.
  for jar in jars.all { largest = max(largest, Int(max(jar.size, jar.stock.spare))) }
  for core in seconds.cores {
    largest = max(largest, core.sum(dinner => jars.costs[dinner].most))
  }

  for menu in 0..seconds.size() {
    largest = max(largest, seconds.extras_of(menu).sum(dinner => jars.costs[dinner].most))
  }

  largest
}

fn columns_for(jars: Jars, jar: u32) -> u32 {
  if jars.all[jar].stock.spare > 0 { 2 } else { 1 }
}

inline fn term<T: Lane>(jars: Jars, draw: Draw, column: u32, sign: Int) -> Term<T> {
  jar = jars.all[draw.jar]
  Term {
    column: T.low_bits(column),
    part: T.low_bits(draw.part),
    price: T.low_bits(sign * jar.price),
    opened: T.low_bits(Int(jar.stock.spare > 0) * (Int(draw.whole) + 1)),
  }
}

// Adds together the draws that are from the same jar, and returns any fixed cost that this reveals.
fn merge(jars: Jars, edit draws: List<Draw>) -> Int {
  var fixed = 0, kept = 0
  for i in 0..draws.size {
    draw = draws[i]
    some(at) = draws[..kept].find_where(other => other.jar == draw.jar) else {
      draws[kept] = draw
      kept += 1
      continue
    }

    jar = jars.all[draw.jar]
    part = draws[at].part + draw.part
    carry = u32(part >= jar.size)
    whole = draws[at].whole + draw.whole + carry
    uncertain = min(whole, jar.stock.spare)
    fixed += Int(whole - uncertain) * jar.price
    draws[at] = Draw { jar: draw.jar, whole: uncertain, part: part - carry * jar.size }
  }

  draws.truncate(kept)
  fixed
}

// Says which jars to leave out of the rows. This only affects the speed. Leaving one out costs an
// extra one term, and putting it in costs two whenever another of the menu's dinners draws from it.
fn common_jars(jars: Jars, seconds: Batch, members: [List<u32>]) -> List<Bool> {
  var draws = List.filled(jars.all.size, 0)
  for core, dinners in seconds.cores {
    for dinner in dinners {
      for draw in jars.draws(dinner) { draws[draw.jar] += members[core].size }
    }
  }

  if seconds.extra_count > 1 {
    for menu in 0..seconds.size() by 16 {
      for dinner in seconds.extras_of(menu)[1..] {
        for draw in jars.draws(dinner) { draws[draw.jar] += 16 }
      }
    }
  }

  draws.map(count => 2 * count > seconds.size())
}

// What all of a plan's groups have in common.
type Layout { column_of: List<u32>, free_column: u32, is_common: List<Bool>, row_of: List<u32> }

fn Group.new<T: Lane>(jars: Jars, seconds: Batch, layout: Layout, menus: [u32]) -> Group<T> {
  var group = Group<T> { core: [], entries: [], rows: [], terms: [] }

  // A jar is shared if this is over 1. It counts the menu's dinners that draw from it.
  var users = layout.is_common.map(is_common => u8(is_common))
  var column_of = copy layout.column_of, free_column = layout.free_column
  var draws = List<Draw>(), core_fixed = 0
  for dinner in seconds.core(menus[0]) {
    draws.extend(jars.draws(dinner))
    core_fixed += jars.costs[dinner].fixed
  }

  core_fixed += merge(jars, edit draws)
  for draw in draws {
    size = T.low_bits(jars.all[draw.jar].size)
    group.core.push(CoreTerm {
      term: term(jars, draw, column_of[draw.jar], 1),
      size,
      to: free_column,
    })

    column_of[draw.jar] = free_column
    free_column += columns_for(jars, draw.jar)
    users[draw.jar] = 1
  }

  group.entries.reserve(menus.size)
  group.rows.reserve(menus.size * seconds.extra_count)
  for menu in menus {
    extras = seconds.extras_of(menu)
    var fixed = core_fixed
    draws.clear()
    for dinner in extras {
      fixed += jars.costs[dinner].fixed
      group.rows.push(layout.row_of[dinner])
      draws.extend(jars.draws(dinner))
    }

    for draw in draws { users[draw.jar] += 1 }
    var shared = 0
    for i in 0..draws.size {
      draw = draws[i]
      draws[shared] = draw
      shared += Int(users[draw.jar] > 1)
    }

    for dinner in extras {
      for draw in jars.draws(dinner) { users[draw.jar] -= 1 }
    }

    draws.truncate(shared)
    for draw in draws {
      if not layout.is_common[draw.jar] {
        group.terms.push(term(jars, draw, layout.column_of[draw.jar], -1))
      }
    }

    if extras.size > 1 { fixed += merge(jars, edit draws) }
    for draw in draws { group.terms.push(term(jars, draw, column_of[draw.jar], 1)) }
    group.entries.push(Entry { menu, end_term: u32(group.terms.size), fixed })
  }

  group
}

// `largest_lane` has to fit in a T.
pub fn Plan.new<T: Lane>(jars: Jars, seconds: Batch) -> Plan<T> {
  var members = seconds.cores.map(_ => List<u32>())
  for menu, core in seconds.core_of { members[core].push(u32(menu)) }

  var layout = Layout {
    column_of: [],
    free_column: 0,
    is_common: common_jars(jars, seconds, members),
    row_of: List.filled(jars.costs.size, u32.max_value()),
  }

  for jar in 0..jars.all.size {
    layout.column_of.push(layout.free_column)
    layout.free_column += columns_for(jars, u32(jar))
  }

  var rows = List<List<Term<T>>>()
  for dinner in seconds.extras {
    if layout.row_of[dinner] != u32.max_value() { continue }
    layout.row_of[dinner] = u32(rows.size)
    var terms = List<Term<T>>()
    terms.reserve(jars.draws(dinner).size)
    for draw in jars.draws(dinner) {
      if not layout.is_common[draw.jar] {
        terms.push(term(jars, draw, layout.column_of[draw.jar], 1))
      }
    }

    rows.push(terms)
  }

  var parts = List<[u32]>()
  for menus in members {
    for part in menus.chunks(group_size) { parts.push(part) }
  }

  groups = parallel.map(parts, menus => Group<T>.new(jars, seconds, layout, menus))
  var column_count: Size = layout.free_column
  for group in groups {
    if group.core.last() is some(last) { column_count = max(column_count, last.to + 2) }
  }

  Plan {
    column_of: layout.column_of,
    column_count,
    rows,
    rows_in_an_entry: seconds.extra_count,
    groups,
  }
}
