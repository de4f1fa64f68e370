// Turns a batch of second halves into the steps that score them against any first halves.
//
// A second half is a sum of terms, and most of those can be shared with other second halves:
//
// - A core is drawn once for all of its menus, into columns of its own.
// - A dinner's terms are added up once, as its *row*, for all the menus that have it as an extra.
//   A row is wrong about a jar that the menu's other dinners draw from too. So for those few jars,
//   the menu takes the row's term back and adds the right one.
// - *Common* jars, which most menus would have to take back, are left out of the rows.
//
// Which terms are kept can't be predicted, so several loops here write every one, and then only
// count those that they keep.
import parallel
import ./batches { Batch, Dinner }
import ./lanes { Lane }
import ./terms { Term, Terms }

// About how many menus a thread plans at a time.
const part_size = 250

// A core's term, which also writes the level that it leaves to the column `to`.
pub data CoreTerm<T: Lane> { term: Term<T>, to: u32 }

// A second half. Its score is `fixed`, plus its core, its rows and its terms.
pub data Entry { menu: u32, row: u32, first_term: u32, end_term: u32, fixed: Int }

// A core, and the entries that have it.
pub data Group<T: Lane> { core: List<CoreTerm<T>>, first_entry: Size, end_entry: Size }

pub data Part<T: Lane> {
  groups: List<Group<T>>,
  entries: List<Entry>,
  more_rows: List<u32>,  // for each entry's extras after the first
  terms: List<Term<T>>,
}

// Each row's terms end at its item of `ends`, and start where the row before it ends.
pub data Rows<T: Lane> { terms: List<Term<T>>, ends: List<u32> }

pub data Plan<T: Lane> {
  rows: Rows<T>,
  parts: List<Part<T>>,
  more_rows: Size,     // how many each entry has
  core_columns: Size,  // the most that a core writes
}

// Says which columns are common, from a sample of the menus. This only affects the speed. Leaving a
// jar out of the rows costs each of its draws one term, and putting it in costs two whenever
// another of the menu's dinners draws from it.
fn common_columns<T: Lane>(terms: Terms<T>, seconds: Batch, menus: [u32]) -> List<Bool> {
  var draws = List.filled(terms.columns.size, 0), samples = 0
  for i in 0..menus.size by 1 + menus.size / 64 {
    samples += 1
    others = seconds.extras_of(menus[i]).last_items(seconds.more_extras())
    for dinners in [seconds.core(menus[i]), others] {
      for dinner in dinners {
        for term in terms.of(dinner) { draws[term.column.int()] += 1 }
      }
    }
  }

  draws.map(count => 2 * count > samples)
}

// Gives a row to each of the extras, in order. The other dinners get row 0, which is empty.
fn number_rows(dinner_count: Size, extras: [Dinner]) -> List<u32> {
  var row_of = List.filled(dinner_count, u32(0)), count: u32 = 0
  for dinner in extras { row_of[dinner] = 1 }
  for edit row in row_of {
    count += row
    row *= count
  }

  row_of
}

fn Rows.new<T: Lane>(terms: Terms<T>, is_common: [Bool], row_of: [u32]) -> Rows<T> {
  var most = 0
  for dinner, row in row_of {
    if row != 0 { most += terms.of(Dinner(dinner)).size }
  }

  var kept = List<Term<T>>.filled(most, Term.zero()), ends: List<u32> = [0], size = 0
  for dinner, row in row_of {
    if row == 0 { continue }
    for term in terms.of(Dinner(dinner)) {
      kept[size] = term
      size += Int(not is_common[term.column.int()])
    }

    ends.push(u32(size))
  }

  kept.truncate(size)
  Rows { terms: kept, ends }
}

// How the menus of a group use the jar in one column.
type Usage<T> {
  column: T,        // where its level is, once the core has been drawn
  is_common: Bool,  // It's in no row.
  terms: u8,        // how many it takes for a menu's only extra to draw from it
}

// What's known of one column while a menu with several extras is being planned.
type Mark {
  menu: u32,      // the last to draw from it, counting from 1
  in_row: u32,    // that menu's first draw, while it's still left to a row
  end_term: u32,  // just past the last term that draws from it
}

const not_in_row = u32.max_value()

// Collects the terms of one menu after another. Only the first `size` of `terms` are in use.
type Planner<T: Lane> {
  usages: List<Usage<T>>,
  marks: List<Mark>,
  shared: List<u32>,  // the draws of this menu's that can't be left to a row
  terms: List<Term<T>>,
  size: Size,
}

inline fn Planner.make_room<T: Lane>(edit self, draws: Size) {
  if @terms.size < @size + 2 * draws { @terms.grow_to(@size + 2 * draws + 200, Term.zero()) }
}

inline fn Planner.push<T: Lane>(edit self, term: Term<T>) {
  @terms[@size] = term
  @size += 1
}

// Adds a term, or merges it with one from `first` on that draws from the same jar. Returns any
// fixed cost that this reveals.
inline fn Planner.merge<T: Lane>(edit self, terms: Terms<T>, first: Size, term: Term<T>) -> Int {
  column = term.column.int()
  if @marks[column].end_term <= first {
    @push(term.moved(@usages[column].column))
    @marks[column].end_term = u32(@size)
    return 0
  }

  @terms[@marks[column].end_term - 1].absorb(term, terms.columns[column].size.int())
}

// Adds the terms of a menu that has one extra, and returns its fixed cost.
inline fn Planner.add_one<T: Lane>(edit self, terms: Terms<T>, dinner: Dinner) -> Int {
  draws = terms.of(dinner)
  @make_room(draws.size)
  var size = @size
  for term in draws {
    usage = @usages[term.column.int()]
    @terms[size + 1] = term.negated()
    @terms[size] = term.moved(usage.column)
    size += usage.terms
  }

  @size = size
  terms.spans[dinner].fixed
}

// The same for any number of extras, which may share jars with each other too.
fn Planner.add_many<T: Lane>(edit self, terms: Terms<T>, dinners: [Dinner], menu: u32) -> Int {
  draws = dinners.sum(dinner => terms.of(dinner).size)
  @make_room(draws)
  @shared.grow_to(draws, 0)
  var fixed = 0, count = 0
  for dinner in dinners {
    span = terms.spans[dinner]
    fixed += span.fixed
    for i in span.start..span.end {
      column = terms.all[i].column.int()
      edit mark = @marks[column]
      is_first = mark.menu != menu + 1
      in_row = if @usages[column].terms == 0 { u32(i) } else { not_in_row }
      @shared[count] = u32(i)
      count += Int((not is_first) | (in_row == not_in_row))
      (mark.menu, mark.in_row) = (menu + 1, if is_first { in_row } else { mark.in_row })
    }
  }

  // A jar that two extras share is taken back from both of their rows.
  first = @size
  for i in 0..count {
    term = terms.all[@shared[i]]
    if not @usages[term.column.int()].is_common {
      earlier = replace(edit @marks[term.column.int()].in_row, not_in_row)
      if earlier != not_in_row {
        @push(terms.all[earlier].negated())
        fixed += @merge(terms, first, terms.all[earlier])
      }

      @push(term.negated())
    }

    fixed += @merge(terms, first, term)
  }

  fixed
}

// Moves the columns that a core draws from, and returns its terms and its fixed cost.
fn Planner.enter_core<T: Lane>(
  edit self,
  terms: Terms<T>,
  dinners: [Dinner],
) -> (List<CoreTerm<T>>, Int) {
  first = @size
  var fixed = 0
  for dinner in dinners {
    fixed += terms.spans[dinner].fixed
    @make_room(terms.of(dinner).size)
    for term in terms.of(dinner) { fixed += @merge(terms, first, term) }
  }

  var core = List<CoreTerm<T>>(), to = terms.columns.size
  core.reserve(@size - first)
  for i in first..@size {
    term = @terms[i]
    core.push(CoreTerm { term, to: u32(to) })
    edit usage = @usages[term.column.int()]
    (usage.column, usage.terms) = (T.low_bits(to), if usage.is_common { 1 } else { 2 })
    @marks[term.column.int()].end_term = 0
    to += if term.opened == 0 { 1 } else { 2 }
  }

  @size = first
  (core, fixed)
}

fn Planner.leave_core<T: Lane>(edit self, core: [CoreTerm<T>]) {
  for CoreTerm { term, .. } in core {
    edit usage = @usages[term.column.int()]
    (usage.column, usage.terms) = (term.column, u8(usage.is_common))
  }
}

// Parts are allocated before the threads start, so that they don't break up the memory that each
// thread reuses for its blocks.
fn Part.with_room<T: Lane>(menus: Size, seconds: Batch) -> Part<T> {
  var part = Part<T> { groups: [], entries: [], more_rows: [], terms: [] }
  part.entries.reserve_exact(menus)
  part.more_rows.reserve_exact(menus * seconds.more_extras())
  part.terms.reserve_exact(menus * (5 + 4 * seconds.extra_count))
  part
}

fn Part.plan<T: Lane>(
  edit self,
  terms: Terms<T>,
  is_common: [Bool],
  row_of: [u32],
  seconds: Batch,
  menus: [u32],
) {
  var planner = Planner<T> {
    usages: List.filled_by(is_common.size, column => {
      Usage {
        column: T.low_bits(column),
        is_common: is_common[column],
        terms: u8(is_common[column]),
      }
    }),
    marks: List.filled(is_common.size, Mark { menu: 0, in_row: not_in_row, end_term: 0 }),
    shared: [],
    terms: @terms.take(),
    size: 0,
  }

  for same_core in menus.chunks_by(menu => seconds.core_of[menu]) {
    (core, core_fixed) = planner.enter_core(terms, seconds.core(same_core[0]))
    for menu in same_core {
      first_term = u32(planner.size)
      var fixed = core_fixed, row: u32 = 0
      if seconds.extra_count == 1 {
        row = row_of[seconds.extras[menu]]
        fixed += planner.add_one(terms, seconds.extras[menu])
      } else {
        extras = seconds.extras_of(menu)
        fixed += planner.add_many(terms, extras, menu)
        for i, dinner in extras {
          if i == 0 { row = row_of[dinner] } else { @more_rows.push(row_of[dinner]) }
        }
      }

      @entries.push(Entry { menu, row, first_term, end_term: u32(planner.size), fixed })
    }

    planner.leave_core(core)
    @groups.push(Group {
      core,
      first_entry: @entries.size - same_core.size,
      end_entry: @entries.size,
    })
  }

  planner.terms.truncate(planner.size)
  @terms = planner.terms
}

// A core is drawn again in each part that it's in, so parts end between cores if they can.
fn split_in_parts(seconds: Batch, menus: [u32]) -> List<[u32]> {
  from menus

  var parts = List<[u32]>(), start = 0
  while start < menus.size {
    var end = min(start + part_size, menus.size)
    core = seconds.core_of[menus[end - 1]]
    after = menus[end..].first_items(part_size)
    end += after.find_where(menu => seconds.core_of[menu] != core) else 0
    parts.push(menus[start..end])
    start = end
  }

  parts
}

pub fn Plan.new<T: Lane>(terms: Terms<T>, seconds: Batch) -> Plan<T> {
  menus = seconds.by_core()
  is_common = common_columns(terms, seconds, menus)
  row_of = number_rows(terms.spans.size, seconds.extras)
  menus_of = split_in_parts(seconds, menus)
  var parts = menus_of.map(its_menus => Part<T>.with_room(its_menus.size, seconds))
  (rows, _) = parallel.both_complete(
    () => Rows<T>.new(terms, is_common, row_of),
    () => parts.parallel_each(
      (i, edit part) => part.plan(terms, is_common, row_of, seconds, menus_of[i])
    ),
  )

  var core_columns = 0
  for part in parts {
    for group in part.groups {
      if group.core.last() is some(last) {
        core_columns = max(core_columns, Int(last.to) + 2 - terms.columns.size)
      }
    }
  }

  Plan { rows, parts, more_rows: seconds.more_extras(), core_columns }
}
