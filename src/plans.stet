// Turns a batch of second halves into the steps that score them against any first halves.
//
// A second half is a sum of terms, and most of those can be shared with other second halves:
//
// - A core is drawn once for all of its menus, into columns of its own.
// - A dinner's terms are added up once, as its *row*, for all the menus that have it as an extra.
//   A row is wrong about a jar that the menu's other dinners draw from too. So for those few jars,
//   the menu takes the row's term back and adds the right one.
// - *Common* jars, which most menus would have to take back, are left out of the rows.
//
// Which terms are kept can't be predicted, so several loops here write every one, and then only
// count those that they keep.
part proofs/planner, proofs/cores, proofs/plans

import parallel
import ./batches { Batch, Dinner }
import ./jars {
  Draw, Jar, amount, carried_of, drawn, gain_of, is_draw, lane_gain_of, load_changes, loads_of,
}
import ./lanes { Lane }
import ./terms { Load, Term, Terms, World, holds, menus_fit, taken, total }

// About how many menus a thread plans at a time.
const part_size = 250

// A core's term, which also writes the level that it leaves to the column `to`.
pub data CoreTerm<T: Lane> { term: Term<T>, to: u32 }

// A second half. Its score is `fixed`, plus its core, its rows and its terms.
pub data Entry { menu: u32, row: u32, first_term: u32, end_term: u32, fixed: Int }

// A core, and the entries that have it.
pub data Group<T: Lane> {
  core: List<CoreTerm<T>>,
  first_entry: Size,
  end_entry: Size,
  usages: ProofOnly<List<Usage<T>>>,  // where each jar's level is, once the core has been drawn
  dinners: ProofOnly<List<Dinner>>,   // the core's
  fixed: ProofOnly<Int>,              // the core's share of each entry's `fixed`
}

pub data Part<T: Lane> {
  groups: List<Group<T>>,
  entries: List<Entry>,
  more_rows: List<u32>,  // for each entry's extras after the first
  terms: List<Term<T>>,
}

// Each row's terms end at its item of `ends`, and start where the row before it ends.
pub data Rows<T: Lane> { terms: List<Term<T>>, ends: List<u32> }

pub data Plan<T: Lane> {
  rows: Rows<T>,
  parts: List<Part<T>>,
  more_rows: Size,     // how many each entry has
  core_columns: Size,  // the most that a core writes
  is_common: ProofOnly<List<Bool>>,
  row_of: ProofOnly<List<u32>>,
}

// Says which columns are common, from a sample of the menus. This only affects the speed. Leaving a
// jar out of the rows costs each of its draws one term, and putting it in costs two whenever
// another of the menu's dinners draws from it.
fn common_columns<T: Lane>(terms: Terms<T>, seconds: Batch, menus: [u32]) -> List<Bool> {
  claim result.size == terms.columns.size

  var draws = List.filled(terms.columns.size, 0), samples = 0
  for i in 0..menus.size by 1 + menus.size / 64 {
    samples += 1
    others = seconds.extras_of(menus[i]).last_items(seconds.more_extras())
    for dinners in [seconds.core(menus[i]), others] {
      for dinner in dinners {
        for term in terms.of(dinner) { draws[term.column.int()] += 1 }
      }
    }
  }

  draws.map(count => 2 * count > samples)
}

// Gives a row to each of the extras, in order. The other dinners get row 0, which is empty.
fn number_rows(dinner_count: Size, extras: [Dinner]) -> List<u32> {
  claim are_numbered(result)
    and every dinner in extras { dinner < result.size and result[dinner] != 0 }

  var row_of = List.filled(dinner_count, u32(0)), count: u32 = 0
  for dinner in extras { row_of[dinner] = 1 }
  spec marked = row_of
  prove every row in marked { row <= 1 }
  for dinner, edit row in row_of {
    invariant count == rows_before(marked, dinner)
    invariant every other in 0..dinner_count {
      row_of[other]
        == if other < dinner and marked[other] != 0 {
          rows_before(marked, other + 1)
        } else {
          marked[other]
        }
    }

    count += row
    row *= count
  }

  row_of
}

fn Rows.new<T: Lane>(terms: Terms<T>, is_common: [Bool], row_of: [u32]) -> Rows<T> {
  proved require are_numbered(row_of)
  claim result.are_right(terms, is_common, row_of)

  var most = 0
  for dinner, row in row_of {
    if row != 0 { most += terms.of(Dinner(dinner)).size }
  }

  var kept = List<Term<T>>.filled(most, Term.zero()), ends: List<u32> = [0], size = 0
  for dinner, row in row_of {
    invariant 0 <= size <= kept.size
      and ends.size == rows_before(row_of, dinner) + 1
      and ends[ends.size - 1] == size

    if row == 0 { continue }
    draws = terms.of(Dinner(dinner))
    spec earlier = kept[..size]
    for at, term in draws {
      invariant 0 <= size <= kept.size and kept[..size] == earlier + in_rows(is_common, draws[..at])

      kept[size] = term
      size += Int(not is_common[term.column.int()])
    }

    ends.push(u32(size))
  }

  kept.truncate(size)
  Rows { terms: kept, ends }
}

// How the menus of a group use the jar in one column.
pub type Usage<T> {
  column: T,        // where its level is, once the core has been drawn
  is_common: Bool,  // It's in no row.
  terms: u8,        // how many it takes for a menu's only extra to draw from it
}

// What's known of one column while a menu with several extras is being planned.
type Mark {
  stamp: u32,     // that of the last menu to draw from it
  in_row: u32,    // that menu's first draw, while it's still left to a row
  end_term: u32,  // just past the last term that draws from it
}

const not_in_row = u32.max_value()

// Collects the terms of one menu after another. Only the first `size` of `terms` are in use.
type Planner<T: Lane> {
  usages: List<Usage<T>>,
  marks: List<Mark>,
  shared: List<u32>,  // the draws of this menu's that can't be left to a row
  terms: List<Term<T>>,
  size: Size,
  stamp: u32,  // counts the menus and cores that have been started
  tally: ProofOnly<Tally<T>>,
}

inline fn Planner.make_room<T: Lane>(edit self, draws: Size) {
  if @terms.size < @size + 2 * draws { @terms.grow_to(@size + 2 * draws + 200, Term.zero()) }
}

// Starts on a menu or a core, whose terms will follow those that are in use.
inline fn Planner.start<T: Lane>(edit self, terms: Terms<T>, draws: Size) {
  proved require @is_ready(terms)
  claim @is_tallied(terms, @size) and @tally == Tally<T>.empty(terms)
  claim @size == old @size
    and @follows(old self, @size)
    and @marks == old @marks
    and @stamp == old @stamp + 1

  @make_room(draws)
  @stamp += 1
  @tally = proof_only(Tally<T>.empty(terms))
  proof nothing_balances(terms, @usages)
}

inline fn Planner.push<T: Lane>(edit self, term: Term<T>) {
  @terms[@size] = term
  @size += 1
}

// Adds a term, or merges it with one from `first` on that draws from the same jar. Returns any
// fixed cost that this reveals.
inline fn Planner.merge<T: Lane>(edit self, terms: Terms<T>, first: Size, term: Term<T>) -> Int {
  spec j = term.draw.jar
  proved require @is_tallied(terms, first)
    and terms.has_term(term)
    and not @is_in_row(term.column.int())
  proved require @tally.loads[j] + amount(terms.jars.all, term.draw)
    < T.largest * terms.jars.all[j].size
  claim @is_tallied(terms, first) and @follows(old self, first) and @has_stamps_of(old self)
  claim @tally
    == (old @tally).with_load(j, (old @tally).load(j) + amount(terms.jars.all, term.draw), result)
  claim if (old self).has_only_merged(terms, first) { @has_only_merged(terms, first) }

  spec jar = terms.jars.all[j]
  spec had = @tally.loads[j]
  spec load = had + amount(terms.jars.all, term.draw)
  column = term.column.int()
  end = @marks[column].end_term
  proof @describe(terms, first, j)
  if end <= first {
    @push(term.moved(@usages[column].column))
    @marks[column].end_term = u32(@size)
    @tally = proof_only(@tally.with_load(j, load, 0))
    proof { (old self).term_is_pushed(self, terms, first, term) }
    return 0
  }

  size = terms.columns[column].size.int()
  fixed = @terms[end - 1].absorb(term, size, proof_only(jar), proof_only(Load { amount: had }))
  @tally = proof_only(@tally.with_load(j, load, fixed))
  proof {
    (old self).term_is_absorbed(self, terms, first, j, load, fixed)
  }

  fixed
}

// Adds the terms of a menu that has one extra, and returns its fixed cost.
inline fn Planner.add_one<T: Lane>(edit self, terms: Terms<T>, dinner: Dinner) -> Int {
  proved require @is_ready(terms) and terms.jars.menu_most([dinner]) <= T.largest
  claim @is_ready(terms) and @follows(old self, old @size)
  claim scores_extras(terms, @usages, @terms[old @size..@size], [dinner], result)

  draws = terms.of(dinner)
  @make_room(draws.size)
  var size = @size
  spec var tally = Tally<T>.empty(terms)
  proof terms.dinner_is_right(dinner)
  proof nothing_balances(terms, @usages)
  for at, term in draws {
    // The terms that were kept make up for what the dinner's row gets wrong so far.
    invariant balances(terms, @usages, @terms[@size..size], tally)
    invariant tally.counted == draws[..at]
      and tally.fixed == 0
      and tally.has_loads_of(terms, tally.counted)

    spec emitted = @terms[@size..size]
    usage = @usages[term.column.int()]
    (moved, negated) = (term.moved(usage.column), term.negated())
    @terms[size + 1] = negated
    @terms[size] = moved
    size += usage.terms
    proof terms.never_draws_twice(dinner, at)
    proof only_extra_balances(terms, @usages, emitted, tally, term, moved, negated)
    spec tally = tally.with_term(terms, term)
  }

  proof extras_are_scored(terms, @usages, @terms[@size..size], tally, [dinner])
  @size = size
  terms.spans[dinner].fixed
}

// Marks the jar of the term at `position`. Returns false if the term can be left to its row for
// now.
inline fn Planner.is_shared<T: Lane>(edit self, terms: Terms<T>, position: u32) -> Bool {
  spec term = terms.all[position]
  proved require @is_tallied(terms, @size) and position < terms.all.size
  claim @is_tallied(terms, @size)
    and @size == old @size
    and @follows(old self, @size)
    and @has_stamps_of(old self)
  claim @shared == old @shared and @is_marked(term)
  claim @tally == if result { old @tally } else { (old @tally).with_term(terms, term) }

  column = terms.all[position].column.int()
  edit mark = @marks[column]
  is_first = mark.stamp != @stamp
  in_row = if @usages[column].terms == 0 { position } else { not_in_row }
  (mark.stamp, mark.in_row) = (@stamp, if is_first { in_row } else { mark.in_row })
  is_shared = (not is_first) | (in_row == not_in_row)
  @tally = proof_only(if is_shared { @tally } else { @tally.with_term(terms, term) })
  proof { (old self).jar_is_marked(self, terms, position, is_shared) }
  is_shared
}

// If an earlier draw from this column was left to its row, takes it back and adds it as a term.
inline fn Planner.move_from_row<T: Lane>(
  edit self,
  terms: Terms<T>,
  first: Size,
  term: Term<T>,
) -> Int {
  proved require @is_tallied(terms, first) and terms.has_term(term) and @is_marked(term)
  proved require @tally.load(term.draw.jar) < T.largest * terms.jars.all[term.draw.jar].size
  claim @is_tallied(terms, first) and @follows(old self, first) and @has_stamps_of(old self)
  claim not @is_in_row(term.column.int())
  claim @tally.counted == old @tally.counted
    and @tally.loads == old @tally.loads
    and @tally.fixed == old @tally.fixed + result

  spec j = term.draw.jar
  position = @marks[term.column.int()].in_row
  if position == not_in_row { return 0 }
  earlier = terms.all[position]
  @marks[term.column.int()].in_row = not_in_row
  @push(earlier.negated())
  @tally = proof_only(@tally.with_load(j, 0, 0))
  proof { (old self).row_is_released(self, terms, first, j, earlier) }
  @merge(terms, first, earlier)
}

// Takes a term back from its row, unless it's in none.
inline fn Planner.take_back<T: Lane>(edit self, terms: Terms<T>, first: Size, term: Term<T>) {
  proved require @is_tallied(terms, first) and terms.has_term(term)
  claim @is_tallied(terms, first)
    and @follows(old self, first)
    and @has_stamps_of(old self)
    and @marks == old @marks
  claim @tally == (old @tally).with_counted(term)

  if not @usages[term.column.int()].is_common { @push(term.negated()) }
  @tally = proof_only(@tally.with_counted(term))
  proof { (old self).term_is_taken_back(self, terms, first, term) }
}

// Leaves to the rows each draw that's the first from its jar, and returns how many others it put in
// `shared`.
inline fn Planner.find_shared<T: Lane>(edit self, terms: Terms<T>, dinners: [Dinner]) -> Size {
  proved require @is_tallied(terms, @size) and @tally == Tally<T>.empty(terms)
  claim @is_tallied(terms, @size)
    and @size == old @size
    and @follows(old self, @size)
    and @tally.fixed == 0
  claim @has_shared(terms, result, terms.menu_terms(dinners))

  var count: Size = 0
  for d, dinner in dinners {
    invariant @is_tallied(terms, @size)
      and @size == old @size
      and @follows(old self, @size)
      and @tally.fixed == 0
    invariant @has_shared(terms, count, terms.menu_terms(dinners[..d]))

    span = terms.spans[dinner]
    proof terms.dinner_is_right(dinner)
    for position in span.start..span.end {
      invariant @has_shared(
        terms,
        count,
        terms.menu_terms(dinners[..d]) + terms.all[span.start..position],
      )

      spec was = self
      spec seen = terms.menu_terms(dinners[..d]) + terms.all[span.start..position]
      @shared[count] = u32(position)
      is_shared = @is_shared(terms, u32(position))
      proof was.draw_is_sorted(self, terms, count, seen, u32(position), is_shared)
      count += Int(is_shared)
    }
  }

  count
}

// Like `add_one`, for any number of extras, which may share jars with each other too.
fn Planner.add_many<T: Lane>(edit self, terms: Terms<T>, dinners: [Dinner]) -> Int {
  proved require @is_ready(terms) and terms.jars.menu_most(dinners) <= T.largest
  claim @is_ready(terms) and @follows(old self, old @size)
  claim scores_extras(terms, @usages, @terms[old @size..@size], dinners, result)

  draws = dinners.sum(dinner => terms.of(dinner).size)
  @shared.grow_to(draws, 0)
  @start(terms, draws)
  count = @find_shared(terms, dinners)

  // A jar that two extras share is taken back from both of their rows.
  first = @size
  var fixed = 0
  spec waiting = shared_terms(terms, @shared[..count])
  spec left_in_rows = @tally.counted
  for i in 0..count {
    invariant @is_tallied(terms, first) and @follows(old self, first) and @tally.fixed == fixed
    invariant @tally.counted == left_in_rows + waiting[..i]
      and @tally.has_loads_of(terms, @tally.counted)

    term = terms.all[@shared[i]]
    proof load_fits(terms, @tally, left_in_rows, waiting, i, dinners)
    fixed += @move_from_row(terms, first, term)
    @take_back(terms, first, term)
    fixed += @merge(terms, first, term)
  }

  proof extras_are_scored(terms, @usages, @terms[first..@size], @tally, dinners)
  terms.fixed(dinners) + fixed
}

// Adds up a core's terms, with one for each jar, and returns its fixed cost.
inline fn Planner.merge_all<T: Lane>(edit self, terms: Terms<T>, dinners: [Dinner]) -> Int {
  proved require @is_ready(terms) and terms.jars.menu_most(dinners) <= T.largest
  claim @is_tallied(terms, old @size)
    and @follows(old self, old @size)
    and @has_only_merged(terms, old @size)
  claim @tally.counted == [] and @tally.has_loads_of(terms, terms.menu_terms(dinners))
  claim result == terms.jars.menu_fixed(dinners) + @tally.fixed

  first = @size
  var fixed = 0
  @start(terms, dinners.sum(dinner => terms.of(dinner).size))
  proof @nothing_is_merged(terms)
  for d, dinner in dinners {
    invariant @is_tallied(terms, first)
      and @follows(old self, first)
      and @has_only_merged(terms, first)
    invariant @tally.counted == []
      and @tally.fixed == fixed
      and @tally.has_loads_of(terms, terms.menu_terms(dinners[..d]))

    draws = terms.of(dinner)
    proof terms.dinner_is_right(dinner)
    proof terms.terms_step(dinners, d)
    for at, term in draws {
      invariant @is_tallied(terms, first)
        and @follows(old self, first)
        and @has_only_merged(terms, first)
      invariant @tally.counted == [] and @tally.fixed == fixed
      invariant @tally.has_loads_of(terms, terms.menu_terms(dinners[..d]) + draws[..at])

      proof core_load_fits(terms, @tally, dinners, d, at)
      proof @nothing_is_in_rows(terms, first, term.column.int())
      fixed += @merge(terms, first, term)
    }
  }

  prove dinners[..dinners.size] == dinners
  terms.fixed(dinners) + fixed
}

// Moves the columns that a core draws from, and returns its terms and its fixed cost.
fn Planner.enter_core<T: Lane>(
  edit self,
  terms: Terms<T>,
  dinners: [Dinner],
) -> (List<CoreTerm<T>>, Int) {
  proved require @is_ready(terms)
    and are_home(@usages)
    and terms.jars.menu_most(dinners) <= T.largest
  claim @is_ready(terms) and @size == old @size and @terms[..@size] == (old @terms)[..@size]
  claim commons(@usages) == commons(old @usages) and are_home_except(@usages, result.0)
  claim is_core(terms, @usages, result.0, dinners)
    and scores_core(terms, result.0, dinners, result.1)

  first = @size
  fixed = @merge_all(terms, dinners)
  spec merged = self
  spec emitted = @terms[first..@size]
  proof @core_is_merged(terms, first, dinners)

  var core = List<CoreTerm<T>>(), to = terms.columns.size
  core.reserve(@size - first)
  for i in first..@size {
    invariant are_usages(terms, @usages) and commons(@usages) == commons(merged.usages)
    invariant @marks.size == @usages.size and core.size == i - first
    invariant every column, mark in @marks {
      mark.stamp <= @stamp
        and (mark.end_term <= first or mark.end_term == merged.marks[column].end_term > i)
    }

    invariant have_moved(terms, @usages, core, emitted, to)

    term = @terms[i]
    spec (usages, moved) = (@usages, core)
    proof next_column_fits(terms, @usages, core, emitted, to, dinners)
    core.push(CoreTerm { term, to: u32(to) })
    edit usage = @usages[term.column.int()]
    (usage.column, usage.terms) = (T.low_bits(to), if usage.is_common { 1 } else { 2 })
    @marks[term.column.int()].end_term = 0
    proof one_more_has_moved(terms, usages, @usages, moved, core, emitted, to, dinners)
    to += if term.opened == 0 { 1 } else { 2 }
  }

  proof all_have_moved(terms, @usages, core, emitted, to, dinners)
  @size = first
  (core, fixed)
}

fn Planner.leave_core<T: Lane>(edit self, core: [CoreTerm<T>]) {
  proved require are_home_except(@usages, core)
  claim are_home(@usages) and commons(@usages) == commons(old @usages)

  for core_term in core {
    column = core_term.term.column
    edit usage = @usages[column.int()]
    (usage.column, usage.terms) = (column, u8(usage.is_common))
  }
}

// Parts are allocated before the threads start, so that they don't break up the memory that each
// thread reuses for its blocks.
fn Part.with_room<T: Lane>(menus: Size, seconds: Batch) -> Part<T> {
  claim result.is_empty()

  var part = Part<T> { groups: [], entries: [], more_rows: [], terms: [] }
  part.entries.reserve_exact(menus)
  part.more_rows.reserve_exact(menus * seconds.more_extras())
  part.terms.reserve_exact(menus * (5 + 4 * seconds.extra_count))
  part
}

fn Planner.new<T: Lane>(
  terms: Terms<T>,
  is_common: [Bool],
  take room: List<Term<T>>,
) -> Planner<T> {
  proved require terms.is_valid() and is_common.size == terms.columns.size
  claim result.is_ready(terms) and are_home(result.usages) and commons(result.usages) == is_common

  Planner {
    usages: List.filled_by(is_common.size, column => {
      Usage {
        column: T.low_bits(column),
        is_common: is_common[column],
        terms: u8(is_common[column]),
      }
    }),
    marks: List.filled(is_common.size, Mark { stamp: 0, in_row: not_in_row, end_term: 0 }),
    shared: [],
    terms: room,
    size: 0,
    stamp: 0,
    tally: proof_only(Tally<T>.empty(terms)),
  }
}

// Adds the entry for a menu whose core has been entered.
inline fn Part.add_entry<T: Lane>(
  edit self,
  edit planner: Planner<T>,
  terms: Terms<T>,
  row_of: [u32],
  seconds: Batch,
  menu: u32,
  core_fixed: Int,
) {
  proved require planner.is_ready(terms)
    and terms.jars.menu_most(seconds.exact_extras(menu)) <= T.largest
  proved require @more_rows.size == @entries.size * seconds.more_extras()
  claim planner.is_ready(terms) and planner.follows(old planner, old planner.size)
  claim @more_rows.size == @entries.size * seconds.more_extras()
  claim @extends(old self)
    and @entries.size == old @entries.size + 1
    and @entries[@entries.size - 1].menu == menu
  claim @has_entry(
    terms,
    row_of,
    seconds,
    planner.usages,
    core_fixed,
    planner.emitted(),
    @entries.size - 1,
  )

  first_term = u32(planner.size)
  extras = seconds.extras_of(menu)
  var fixed = core_fixed, row: u32 = 0
  if extras.size == 1 {
    row = row_of[extras[0]]
    fixed += planner.add_one(terms, extras[0])
  } else {
    fixed += planner.add_many(terms, extras)
    for i, dinner in extras {
      invariant row == (rows_of(row_of, extras[..i]).first() else 0)
      invariant @more_rows == old @more_rows + rows_of(row_of, extras)[min(i, 1)..i]

      if i == 0 { row = row_of[dinner] } else { @more_rows.push(row_of[dinner]) }
    }
  }

  @entries.push(Entry { menu, row, first_term, end_term: u32(planner.size), fixed })
}

// Adds menus that have the same core.
inline fn Part.add_group<T: Lane>(
  edit self,
  edit planner: Planner<T>,
  terms: Terms<T>,
  row_of: [u32],
  seconds: Batch,
  menus: [u32],
) {
  proved require planner.is_ready(terms)
    and are_home(planner.usages)
    and menus_fit(terms.jars, seconds, T.largest)
  proved require seconds.have_one_core(menus)
  proved require @is_right(terms, commons(planner.usages), row_of, seconds, planner.emitted())
  claim planner.is_ready(terms)
    and are_home(planner.usages)
    and commons(planner.usages) == commons(old planner.usages)
  claim @is_right(terms, commons(planner.usages), row_of, seconds, planner.emitted())
  claim @menus() == (old self).menus() + menus

  dinners = seconds.core(menus[0])
  first_entry = @entries.size
  (core, fixed) = planner.enter_core(terms, dinners)
  spec entered = planner
  for at, menu in menus {
    invariant @entries.size == first_entry + at
      and every k in 0..at { @entries[first_entry + k].menu == menus[k] }

    spec (was, emitted) = (self, planner.emitted())
    @add_entry(edit planner, terms, row_of, seconds, menu, fixed)
    proof was.keeps_entries(
      self,
      terms,
      row_of,
      seconds,
      entered.usages,
      fixed,
      emitted,
      planner.emitted(),
    )
  }

  spec filled = self
  planner.leave_core(core)
  @groups.push(Group {
    core,
    first_entry,
    end_entry: @entries.size,
    usages: proof_only(entered.usages),
    dinners: proof_only(dinners),
    fixed: proof_only(fixed),
  })

  proof {
    (old self).group_is_added(
      filled,
      self,
      terms,
      row_of,
      seconds,
      (old planner).emitted(),
      planner.emitted(),
    )
  }
}

fn Part.plan<T: Lane>(
  edit self,
  terms: Terms<T>,
  is_common: [Bool],
  row_of: [u32],
  seconds: Batch,
  menus: [u32],
) {
  proved require terms.is_valid()
    and is_common.size == terms.columns.size
    and menus_fit(terms.jars, seconds, T.largest)
  proved require @is_empty()
  claim @is_right(terms, is_common, row_of, seconds, @terms) and @menus() == menus

  var planner = Planner<T>.new(terms, is_common, @terms.take()), start: Size = 0
  while start < menus.size {
    invariant start <= menus.size and @menus() == menus[..start]

    end = seconds.end_of_core(menus, start)
    @add_group(edit planner, terms, row_of, seconds, menus[start..end])
    start = end
  }

  spec (was, emitted) = (self, planner.emitted())
  planner.terms.truncate(planner.size)
  @terms = planner.terms
  proof was.stays_right(self, terms, is_common, row_of, seconds, emitted, @terms)
}

// A core is drawn again in each part that it's in, so parts end between cores if they can.
fn split_in_parts(seconds: Batch, menus: [u32]) -> List<[u32]> {
  from menus
  claim every menu in menus { result.any(part => part.has(menu)) }

  var parts = List<[u32]>(), start = 0
  while start < menus.size {
    var end = min(start + part_size, menus.size)
    core = seconds.core_of[menus[end - 1]]
    after = menus[end..].first_items(part_size)
    end += after.find_where(menu => seconds.core_of[menu] != core) else 0
    parts.push(menus[start..end])
    start = end
  }

  parts
}

pub fn Plan.new<T: Lane>(terms: Terms<T>, seconds: Batch) -> Plan<T> {
  proved require terms.is_valid() and menus_fit(terms.jars, seconds, T.largest)
  claim result.is_right(terms, seconds)

  // No menu is left out.
  claim every menu in 0..seconds.size() { result.has_menu(menu) }

  menus = seconds.by_core()
  is_common = common_columns(terms, seconds, menus)
  row_of = number_rows(terms.spans.size, seconds.extras)
  menus_of = split_in_parts(seconds, menus)
  var parts = menus_of.map(its_menus => Part<T>.with_room(its_menus.size, seconds))
  (rows, _) = parallel.both_complete(
    () => Rows<T>.new(terms, is_common, row_of),
    () => parts.parallel_each(
      (i, edit part) => part.plan(terms, is_common, row_of, seconds, menus_of[i])
    ),
  )

  var core_columns = 0
  for part in parts {
    for group in part.groups {
      if group.core.last() is some(last) {
        core_columns = max(core_columns, Int(last.to) + 2 - terms.columns.size)
      }
    }
  }

  Plan {
    rows,
    parts,
    more_rows: seconds.more_extras(),
    core_columns,
    is_common: proof_only(is_common),
    row_of: proof_only(row_of),
  }
}
