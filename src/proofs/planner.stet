// Why a menu's terms, with its rows, add up to what its draws cost after any first half.
part of plans

// The columns that `usages` point to have the jars' levels.
pub spec fn fits<T: Lane>(terms: Terms<T>, usages: [Usage<T>], world: World) -> Bool {
  opaque
  every j, jar in terms.jars.all {
    j < terms.column_of.size
      and terms.column_of[j] < usages.size
      and holds(
        world.levels,
        usages[terms.column_of[j]].column.int(),
        jar,
        drawn(terms.jars.all, world.before, j),
      )
  }
}

pub spec fn commons<T: Lane>(usages: [Usage<T>]) -> [Bool] {
  opaque

  claim result.size == usages.size and every c, usage in usages { result[c] == usage.is_common }

  usages.map(usage => usage.is_common)
}

pub spec fn is_in_rows<T: Lane>(is_common: [Bool], term: Term<T>) -> Bool {
  is_common.get(term.column.int()) == false
}

// What the rows add up to, for these of their dinners' terms.
pub spec fn row_total<T: Lane>(is_common: [Bool], terms: [Term<T>], levels: [Int]) -> Int {
  terms.sum(term => if is_in_rows(is_common, term) { term.worth(levels) } else { 0 })
}

// In any lane, these terms and the extras' rows add up to a number that fits, and `fixed` is the
// rest of what the extras cost there.
pub spec fn scores_extras<T: Lane>(
  terms: Terms<T>,
  usages: [Usage<T>],
  emitted: [Term<T>],
  extras: [Dinner],
  fixed: Int,
) -> Bool {
  opaque
  every world: World {
    if fits(terms, usages, world) {
      sum = total(emitted, world.levels)
        + row_total(commons(usages), terms.menu_terms(extras), world.levels)
      0 <= sum <= T.largest
        and sum + fixed
          == terms.jars.menu_fixed(extras)
            + gain_of(terms.jars.all, world.before, terms.jars.menu_draws(extras))
    }
  }
}

// How far a menu has got. `counted` has the terms whose rows have been allowed for, `loads` how
// much has been drawn from each jar, and `fixed` the cost that merging has revealed.
spec data Tally<T: Lane> { counted: List<Term<T>>, loads: List<Int>, fixed: Int }

spec fn Tally.empty<T: Lane>(terms: Terms<T>) -> Tally<T> {
  Tally { counted: [], loads: loads_of(terms.jars.all, []), fixed: 0 }
}

spec fn Tally.load<T: Lane>(self, j: Int) -> Int { @loads.get(j) else 0 }

spec fn Tally.with_load<T: Lane>(self, j: Int, load: Int, fixed: Int) -> Tally<T> {
  loads = if 0 <= j < @loads.size { @loads.with_item_at(j, load) } else { @loads }
  Tally { counted: @counted, loads, fixed: @fixed + fixed }
}

spec fn Tally.with_counted<T: Lane>(self, term: Term<T>) -> Tally<T> {
  Tally { counted: @counted + [term], loads: @loads, fixed: @fixed }
}

spec fn Tally.with_term<T: Lane>(self, terms: Terms<T>, term: Term<T>) -> Tally<T> {
  @with_counted(term)
    .with_load(term.draw.jar, @load(term.draw.jar) + amount(terms.jars.all, term.draw), 0)
}

spec fn Tally.has_loads_of<T: Lane>(self, terms: Terms<T>, seen: [Term<T>]) -> Bool {
  @loads.size == terms.jars.all.size
    and every j, load in @loads { load == taken(terms.jars.all, seen, j) }
}

spec fn balances<T: Lane>(
  terms: Terms<T>,
  usages: [Usage<T>],
  emitted: [Term<T>],
  tally: Tally<T>,
) -> Bool {
  opaque
  tally.loads.size == terms.jars.all.size
    and tally.fixed == carried_of(terms.jars.all, tally.loads)
    and every world: World {
      if fits(terms, usages, world) {
        total(emitted, world.levels) + row_total(commons(usages), tally.counted, world.levels)
          == lane_gain_of(terms.jars.all, world.before, tally.loads)
      }
    }
}

// The term draws `load` from the jar at `j`, in the column that has its level.
spec fn is_placed<T: Lane>(
  terms: Terms<T>,
  usages: [Usage<T>],
  term: Term<T>,
  j: Int,
  load: Int,
) -> Bool {
  0 <= j < min(terms.jars.all.size, terms.column_of.size)
    and terms.column_of[j] < usages.size
    and term.draw.jar == j
    and term.column == usages[terms.column_of[j]].column
    and term.takes(terms.jars.all[j], load)
}

proof fn placed_is_worth<T: Lane>(
  terms: Terms<T>,
  usages: [Usage<T>],
  term: Term<T>,
  j: Int,
  load: Int,
  world: World,
) {
  require is_placed(terms, usages, term, j, load), fits(terms, usages, world)
  claim term.worth(world.levels)
    == terms.jars.all[j].lane_gain(drawn(terms.jars.all, world.before, j), load)

  term.is_worth_its_jars(
    terms.jars.all[j],
    load,
    world.levels,
    drawn(terms.jars.all, world.before, j),
  )
}

proof fn nothing_balances<T: Lane>(terms: Terms<T>, usages: [Usage<T>]) {
  claim balances(terms, usages, [], Tally<T>.empty(terms))

  jars.no_loads(terms.jars.all, [])
  prove every world: World {
    lane_gain_of(terms.jars.all, world.before, loads_of(terms.jars.all, [])) == 0
  }
}

// The terms and rows change by just as much as one jar's load does.
proof fn still_balances<T: Lane>(
  terms: Terms<T>,
  usages: [Usage<T>],
  emitted: [Term<T>],
  tally: Tally<T>,
  now_emitted: [Term<T>],
  now: Tally<T>,
  j: Int,
  load: Int,
) {
  require balances(terms, usages, emitted, tally), 0 <= j < terms.jars.all.size == tally.loads.size
  require now.loads == tally.loads.with_item_at(j, load)
  require now.fixed - tally.fixed
    == terms.jars.all[j].carried(load) - terms.jars.all[j].carried(tally.loads[j])
  require every world: World {
    if fits(terms, usages, world) {
      used = drawn(terms.jars.all, world.before, j)
      total(now_emitted, world.levels)
          + row_total(commons(usages), now.counted, world.levels)
          - terms.jars.all[j].lane_gain(used, load)
        == total(emitted, world.levels)
          + row_total(commons(usages), tally.counted, world.levels)
          - terms.jars.all[j].lane_gain(used, tally.loads[j])
    }
  }

  claim balances(terms, usages, now_emitted, now)

  prove every world: World {
    if fits(terms, usages, world) {
      total(now_emitted, world.levels) + row_total(commons(usages), now.counted, world.levels)
        == lane_gain_of(terms.jars.all, world.before, now.loads)
    }
  } by {
    load_changes(terms.jars.all, world.before, tally.loads, j, load)
  }
}

// A jar's first term is worth its load, whether it's emitted or in a row. So one that cancels it
// is worth taking that load away.
proof fn own_term_is_worth<T: Lane>(terms: Terms<T>, usages: [Usage<T>], term: Term<T>) {
  spec j = term.draw.jar
  spec load = amount(terms.jars.all, term.draw)

  require is_draw(terms.jars.all, term.draw), is_placed(terms, usages, term, j, load)

  claim terms.jars.all[j].carried(load) == 0 and terms.jars.all[j].carried(0) == 0
  claim every world: World {
    if fits(terms, usages, world) {
      used = drawn(terms.jars.all, world.before, j)
      term.worth(world.levels) == terms.jars.all[j].lane_gain(used, load)
        and terms.jars.all[j].lane_gain(used, 0) == 0
    }
  } by {
    if fits(terms, usages, world) { placed_is_worth(terms, usages, term, j, load, world) }
  }
}

proof fn pushed_balances<T: Lane>(
  terms: Terms<T>,
  usages: [Usage<T>],
  emitted: [Term<T>],
  tally: Tally<T>,
  term: Term<T>,
) {
  spec j = term.draw.jar
  spec load = amount(terms.jars.all, term.draw)

  require balances(terms, usages, emitted, tally), tally.load(j) == 0
  require is_draw(terms.jars.all, term.draw), is_placed(terms, usages, term, j, load)

  claim balances(terms, usages, emitted + [term], tally.with_load(j, load, 0))

  own_term_is_worth(terms, usages, term)
  still_balances(
    terms,
    usages,
    emitted,
    tally,
    emitted + [term],
    tally.with_load(j, load, 0),
    j,
    load,
  )
}

proof fn row_balances<T: Lane>(
  terms: Terms<T>,
  usages: [Usage<T>],
  emitted: [Term<T>],
  tally: Tally<T>,
  term: Term<T>,
) {
  spec j = term.draw.jar
  spec load = amount(terms.jars.all, term.draw)

  require balances(terms, usages, emitted, tally),
    tally.load(j) == 0,
    is_in_rows(commons(usages), term)
  require is_draw(terms.jars.all, term.draw), is_placed(terms, usages, term, j, load)

  claim balances(terms, usages, emitted, tally.with_term(terms, term))

  own_term_is_worth(terms, usages, term)
  still_balances(terms, usages, emitted, tally, emitted, tally.with_term(terms, term), j, load)
}

proof fn released_balances<T: Lane>(
  terms: Terms<T>,
  usages: [Usage<T>],
  emitted: [Term<T>],
  tally: Tally<T>,
  term: Term<T>,
  negated: Term<T>,
) {
  spec j = term.draw.jar
  spec load = amount(terms.jars.all, term.draw)

  require balances(terms, usages, emitted, tally), tally.load(j) == load, negated.cancels(term)
  require is_draw(terms.jars.all, term.draw), is_placed(terms, usages, term, j, load)

  claim balances(terms, usages, emitted + [negated], tally.with_load(j, 0, 0))

  own_term_is_worth(terms, usages, term)

  still_balances(terms, usages, emitted, tally, emitted + [negated], tally.with_load(j, 0, 0), j, 0)
}

proof fn absorbed_balances<T: Lane>(
  terms: Terms<T>,
  usages: [Usage<T>],
  emitted: [Term<T>],
  tally: Tally<T>,
  at: Int,
  term: Term<T>,
  j: Int,
  load: Int,
  fixed: Int,
) {
  require balances(terms, usages, emitted, tally), 0 <= at < emitted.size
  require is_placed(terms, usages, emitted[at], j, tally.load(j)),
    is_placed(terms, usages, term, j, load)
  require fixed == terms.jars.all[j].carried(load) - terms.jars.all[j].carried(tally.load(j))
  claim balances(terms, usages, emitted.with_item_at(at, term), tally.with_load(j, load, fixed))

  prove every world: World {
    if fits(terms, usages, world) {
      used = drawn(terms.jars.all, world.before, j)
      total(emitted.with_item_at(at, term), world.levels) - terms.jars.all[j].lane_gain(used, load)
        == total(emitted, world.levels) - terms.jars.all[j].lane_gain(used, tally.load(j))
    }
  } by {
    if fits(terms, usages, world) {
      placed_is_worth(terms, usages, term, j, load, world)
      placed_is_worth(terms, usages, emitted[at], j, tally.load(j), world)
    }
  }

  still_balances(
    terms,
    usages,
    emitted,
    tally,
    emitted.with_item_at(at, term),
    tally.with_load(j, load, fixed),
    j,
    load,
  )
}

// A row's term can be counted, if it's canceled or isn't really in the row.
proof fn counted_balances<T: Lane>(
  terms: Terms<T>,
  usages: [Usage<T>],
  emitted: [Term<T>],
  tally: Tally<T>,
  term: Term<T>,
  more: [Term<T>],
) {
  require balances(terms, usages, emitted, tally)
  require if is_in_rows(commons(usages), term) {
    more.size == 1 and more[0].cancels(term)
  } else {
    more.size == 0
  }

  claim balances(terms, usages, emitted + more, tally.with_counted(term))
}

// A jar is only left to the rows if its level is in its own column.
spec fn are_usages<T: Lane>(terms: Terms<T>, usages: [Usage<T>]) -> Bool {
  usages.size == terms.columns.size and every column, usage in usages {
    if usage.is_common {
      usage.terms == 1
    } else {
      usage.terms == 2 or usage.terms == 0 and usage.column.int() == column
    }
  }
}

proof fn only_extra_balances<T: Lane>(
  terms: Terms<T>,
  usages: [Usage<T>],
  emitted: [Term<T>],
  tally: Tally<T>,
  term: Term<T>,
  moved: Term<T>,
  negated: Term<T>,
) {
  require terms.has_layout(), are_usages(terms, usages), terms.has_term(term)

  spec usage = usages[term.column.int()]

  require balances(terms, usages, emitted, tally), tally.load(term.draw.jar) == 0
  require moved.is_moved(term, usage.column), negated.cancels(term)

  claim balances(
    terms,
    usages,
    emitted + [moved, negated][..usage.terms],
    tally.with_term(terms, term),
  )

  load = amount(terms.jars.all, term.draw)
  more = [moved, negated][..usage.terms]
  if usage.terms == 0 {
    row_balances(terms, usages, emitted, tally, term)
  } else {
    pushed_balances(terms, usages, emitted, tally, moved)
    counted_balances(
      terms,
      usages,
      emitted + [moved],
      tally.with_load(term.draw.jar, load, 0),
      term,
      more[1..],
    )
  }
}

proof fn has_loads_of_menu<T: Lane>(
  terms: Terms<T>,
  tally: Tally<T>,
  seen: [Term<T>],
  dinners: [Dinner],
) {
  require terms.has_dinners(),
    tally.has_loads_of(terms, seen),
    is_permutation(seen, terms.menu_terms(dinners))
  claim tally.loads == loads_of(terms.jars.all, terms.jars.menu_draws(dinners))

  prove every j, load in tally.loads {
    load == drawn(terms.jars.all, terms.jars.menu_draws(dinners), j)
  } by {
    terms.menu_is_taken(dinners, j)
  }
}

proof fn extras_are_scored<T: Lane>(
  terms: Terms<T>,
  usages: [Usage<T>],
  emitted: [Term<T>],
  tally: Tally<T>,
  extras: [Dinner],
) {
  require terms.has_dinners(),
    balances(terms, usages, emitted, tally),
    terms.jars.menu_most(extras) <= T.largest
  require tally.has_loads_of(terms, tally.counted),
    is_permutation(tally.counted, terms.menu_terms(extras))
  claim scores_extras(terms, usages, emitted, extras, terms.jars.menu_fixed(extras) + tally.fixed)

  has_loads_of_menu(terms, tally, tally.counted, extras)
  prove every world: World {
    if fits(terms, usages, world) {
      sum = total(emitted, world.levels)
        + row_total(commons(usages), terms.menu_terms(extras), world.levels)
      0 <= sum <= T.largest
        and sum + tally.fixed
          == gain_of(terms.jars.all, world.before, terms.jars.menu_draws(extras))
    }
  } by {
    terms.jars.lane_gain_fits(world.before, extras)
  }
}

// True between one menu and the next.
spec fn Planner.is_ready<T: Lane>(self, terms: Terms<T>) -> Bool {
  terms.is_valid()
    and are_usages(terms, @usages)
    and @marks.size == @usages.size
    and @size <= @terms.size
    and every mark in @marks { mark.end_term <= @size and mark.stamp <= @stamp }
}

// Only the terms from `first` on have changed.
spec fn Planner.follows<T: Lane>(self, was: Planner<T>, first: Size) -> Bool {
  @usages == was.usages
    and first <= was.size <= @size <= @terms.size
    and was.size <= was.terms.size
    and @terms[..first] == was.terms[..first]
}

spec fn Planner.has_stamps_of<T: Lane>(self, was: Planner<T>) -> Bool {
  @stamp == was.stamp
    and @shared == was.shared
    and @marks.size == was.marks.size
    and every column, mark in was.marks { mark.stamp != @stamp or @marks[column].stamp == @stamp }
}

spec fn Planner.is_marked<T: Lane>(self, term: Term<T>) -> Bool {
  0 <= term.column.int() < @marks.size and @marks[term.column.int()].stamp == @stamp
}

spec fn Planner.is_in_row<T: Lane>(self, column: Int) -> Bool {
  0 <= column < @marks.size
    and @marks[column].stamp == @stamp
    and @marks[column].in_row != not_in_row
}

// The jar's load is in one of the menu's terms, or in a row, or else it's nothing.
spec fn Planner.has_load<T: Lane>(self, terms: Terms<T>, first: Size, j: Int) -> Bool {
  if not (0 <= j < terms.column_of.size and terms.column_of[j] < min(@marks.size, @usages.size)) {
    return false
  }

  column = terms.column_of[j]
  mark = @marks[column]
  if mark.end_term > first {
    mark.end_term <= @terms.size
      and not @is_in_row(column)
      and is_placed(terms, @usages, @terms[mark.end_term - 1], j, @tally.load(j))
  } else if @is_in_row(column) {
    mark.in_row < terms.all.size
      and terms.all[mark.in_row].draw.jar == j
      and @usages[column].terms == 0
      and @tally.load(j) == amount(terms.jars.all, terms.all[mark.in_row].draw)
  } else {
    @tally.load(j) == 0
  }
}

spec fn Planner.has_loads<T: Lane>(self, terms: Terms<T>, first: Size) -> Bool {
  opaque
  every j in 0..terms.jars.all.size { @has_load(terms, first, j) }
}

// True while a menu or a core is being planned, whose terms start at `first`.
spec fn Planner.is_tallied<T: Lane>(self, terms: Terms<T>, first: Size) -> Bool {
  @is_ready(terms)
    and first <= @size
    and @tally.loads.size == terms.jars.all.size
    and balances(terms, @usages, @terms[first..@size], @tally)
    and @has_loads(terms, first)
}

// Each term from `first` on is the one for its jar, as in a core.
spec fn Planner.has_only_merged<T: Lane>(self, terms: Terms<T>, first: Size) -> Bool {
  opaque
  @size <= @terms.size
    and (every i in first..@size {
      j = @terms[i].draw.jar
      j < terms.column_of.size
        and terms.column_of[j] < @marks.size
        and @marks[terms.column_of[j]].end_term == i + 1
    })
    and every column, mark in @marks {
      mark.stamp != @stamp
        and (mark.end_term <= first
          or mark.end_term <= @size
            and terms.column_of.get(@terms[mark.end_term - 1].draw.jar) == column)
    }
}

proof fn Planner.describe<T: Lane>(self, terms: Terms<T>, first: Size, j: Int) {
  require @has_loads(terms, first), 0 <= j < terms.jars.all.size
  claim @has_load(terms, first, j)
}

// `now` has one more term, and these marks and this tally.
spec fn Planner.has_pushed<T: Lane>(self, now: Planner<T>, marks: [Mark], tally: Tally<T>) -> Bool {
  @size < @terms.size == now.terms.size
    and now.size == @size + 1
    and now.terms == @terms.with_item_at(@size, now.terms[@size])
    and now.usages == @usages
    and now.stamp == @stamp
    and now.marks == marks
    and now.tally == tally
}

proof fn Planner.term_is_pushed<T: Lane>(
  self,
  now: Planner<T>,
  terms: Terms<T>,
  first: Size,
  term: Term<T>,
) {
  spec j = term.draw.jar
  spec column = term.column.int()
  spec load = amount(terms.jars.all, term.draw)

  require @is_tallied(terms, first),
    terms.has_term(term),
    not @is_in_row(column),
    @marks[column].end_term <= first
  require now.size <= u32.max_value()
  require @has_pushed(
    now,
    @marks.with_item_at(column, Mark { ..@marks[column], end_term: u32(now.size) }),
    @tally.with_load(j, load, 0),
  )
  require now.terms[@size].is_moved(term, @usages[column].column)

  claim now.is_tallied(terms, first)
  claim if @has_only_merged(terms, first) { now.has_only_merged(terms, first) }

  moved = now.terms[@size]
  pushed_balances(terms, @usages, @terms[first..@size], @tally, moved)
}

proof fn Planner.term_is_absorbed<T: Lane>(
  self,
  now: Planner<T>,
  terms: Terms<T>,
  first: Size,
  j: Int,
  load: Int,
  fixed: Int,
) {
  require @is_tallied(terms, first), 0 <= j < terms.jars.all.size

  spec at = @marks[terms.column_of[j]].end_term - 1

  require at >= first,
    now.terms.size == @terms.size,
    now.terms == @terms.with_item_at(at, now.terms[at])
  require now.size == @size, now.usages == @usages, now.stamp == @stamp, now.marks == @marks
  require now.tally == @tally.with_load(j, load, fixed),
    is_placed(terms, @usages, now.terms[at], j, load)
  require fixed == terms.jars.all[j].carried(load) - terms.jars.all[j].carried(@tally.load(j))

  claim now.is_tallied(terms, first)
  claim if @has_only_merged(terms, first) { now.has_only_merged(terms, first) }

  absorbed_balances(
    terms,
    @usages,
    @terms[first..@size],
    @tally,
    at - first,
    now.terms[at],
    j,
    load,
    fixed,
  )
}

proof fn Planner.row_is_released<T: Lane>(
  self,
  now: Planner<T>,
  terms: Terms<T>,
  first: Size,
  j: Int,
  earlier: Term<T>,
) {
  require @is_tallied(terms, first), 0 <= j < terms.jars.all.size

  spec column = terms.column_of[j]

  require @is_in_row(column), terms.all.get(@marks[column].in_row) == earlier
  require @has_pushed(
    now,
    @marks.with_item_at(column, Mark { ..@marks[column], in_row: not_in_row }),
    @tally.with_load(j, 0, 0),
  )
  require now.terms[@size].cancels(earlier)

  claim now.is_tallied(terms, first)

  @describe(terms, first, j)
  released_balances(terms, @usages, @terms[first..@size], @tally, earlier, now.terms[@size])
}

proof fn Planner.term_is_taken_back<T: Lane>(
  self,
  now: Planner<T>,
  terms: Terms<T>,
  first: Size,
  term: Term<T>,
) {
  require @is_tallied(terms, first), terms.has_term(term), now.tally == @tally.with_counted(term)
  require if @usages[term.column.int()].is_common {
    now == Planner { ..self, tally: now.tally }
  } else {
    @has_pushed(now, @marks, now.tally) and now.terms[@size].cancels(term)
  }

  claim now.is_tallied(terms, first)

  counted_balances(terms, @usages, @terms[first..@size], @tally, term, now.terms[@size..now.size])
}

proof fn Planner.jar_is_marked<T: Lane>(
  self,
  now: Planner<T>,
  terms: Terms<T>,
  position: u32,
  is_shared: Bool,
) {
  require @is_tallied(terms, @size), position < terms.all.size, terms.has_term(terms.all[position])

  spec term = terms.all[position]
  spec column = term.column.int()
  spec mark = @marks[column]
  spec in_row = if mark.stamp == @stamp {
    mark.in_row
  } else if @usages[column].terms == 0 {
    position
  } else {
    not_in_row
  }

  require is_shared == (mark.stamp == @stamp or in_row == not_in_row)
  require now.marks
    == @marks.with_item_at(column, Mark { stamp: @stamp, in_row, end_term: mark.end_term })
  require now.tally == if is_shared { @tally } else { @tally.with_term(terms, term) }
  require now.size == @size, now.terms == @terms, now.usages == @usages, now.stamp == @stamp

  claim now.is_tallied(terms, @size)

  if not is_shared {
    row_balances(terms, @usages, @terms[@size..@size], @tally, term)
  }
}

spec fn shared_terms<T: Lane>(terms: Terms<T>, positions: [u32]) -> [Term<T>] {
  opaque

  claim result.size == positions.size
  claim every k, position in positions {
    position >= terms.all.size or result[k] == terms.all[position]
  }

  positions.map(position => terms.all.get(position) else Term<T>.zero())
}

// Each of the terms that have been `seen` was either left to its row, or put in `shared`.
spec fn Planner.has_shared<T: Lane>(self, terms: Terms<T>, count: Size, seen: [Term<T>]) -> Bool {
  opaque
  count <= @shared.size
    and @tally.has_loads_of(terms, @tally.counted)
    and (every position in @shared[..count] {
      position < terms.all.size and @is_marked(terms.all[position])
    })
    and is_permutation(@tally.counted + shared_terms(terms, @shared[..count]), seen)
}

proof fn Planner.draw_is_sorted<T: Lane>(
  self,
  now: Planner<T>,
  terms: Terms<T>,
  count: Size,
  seen: [Term<T>],
  position: u32,
  is_shared: Bool,
) {
  require @has_shared(terms, count, seen), position < terms.all.size, count < @shared.size

  spec term = terms.all[position]

  require now.shared == @shared.with_item_at(count, position), now.is_marked(term)
  require now.has_stamps_of(Planner { ..self, shared: now.shared })
  require now.tally == if is_shared { @tally } else { @tally.with_term(terms, term) }

  claim now.has_shared(terms, if is_shared { count + 1 } else { count }, seen + [term])

  waiting = shared_terms(terms, @shared[..count])
  if is_shared {
    prove shared_terms(terms, now.shared[..count + 1]) == waiting + [term]
  }
}

// The next term's jar won't have more drawn from it than a lane can count.
proof fn load_fits<T: Lane>(
  terms: Terms<T>,
  tally: Tally<T>,
  done: [Term<T>],
  waiting: [Term<T>],
  at: Int,
  dinners: [Dinner],
) {
  require terms.has_dinners(), terms.jars.menu_most(dinners) <= T.largest
  require 0 <= at < waiting.size,
    terms.has_term(waiting[at]),
    tally.has_loads_of(terms, done + waiting[..at])
  require is_permutation(done + waiting, terms.menu_terms(dinners))

  spec draw = waiting[at].draw
  claim tally.load(draw.jar) + amount(terms.jars.all, draw)
    < T.largest * terms.jars.all[draw.jar].size

  terms.jars.loads_fit(dinners, T.largest)
  terms.menu_is_taken(dinners, draw.jar)
}
