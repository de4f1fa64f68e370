// Why a core's terms add up to what it costs, and leave each jar's level where its menus look.
part of plans

pub spec fn core_terms<T: Lane>(core: [CoreTerm<T>]) -> [Term<T>] {
  opaque

  claim result.size == core.size and every k, each in core { result[k] == each.term }

  core.map(each => each.term)
}

// In any lane, these terms add up to a number that fits, and `fixed` is the rest of what the
// dinners cost there.
spec fn are_worth<T: Lane>(
  terms: Terms<T>,
  emitted: [Term<T>],
  dinners: [Dinner],
  fixed: Int,
) -> Bool {
  opaque
  every world: World {
    if terms.is_home(world) {
      sum = total(emitted, world.levels)
      0 <= sum <= T.largest
        and sum + fixed
          == terms.jars.menu_fixed(dinners)
            + gain_of(terms.jars.all, world.before, terms.jars.menu_draws(dinners))
    }
  }
}

pub spec fn scores_core<T: Lane>(
  terms: Terms<T>,
  core: [CoreTerm<T>],
  dinners: [Dinner],
  fixed: Int,
) -> Bool {
  are_worth(terms, core_terms(core), dinners, fixed)
}

// The term draws all that the dinners do from its jar's own column.
pub spec fn is_whole<T: Lane>(terms: Terms<T>, term: Term<T>, dinners: [Dinner]) -> Bool {
  j = term.draw.jar
  j < min(terms.jars.all.size, terms.column_of.size)
    and term.column.int() == terms.column_of[j]
    and term.takes(terms.jars.all[j], drawn(terms.jars.all, terms.jars.menu_draws(dinners), j))
}

// There's one such term for each jar that the dinners draw from.
spec fn are_whole<T: Lane>(terms: Terms<T>, emitted: [Term<T>], dinners: [Dinner]) -> Bool {
  (every term in emitted { is_whole(terms, term, dinners) })
    and emitted.all_distinct(term => Int(term.draw.jar))
    and every j in 0..terms.jars.all.size {
      drawn(terms.jars.all, terms.jars.menu_draws(dinners), j) == 0
        or emitted.any(term => term.draw.jar == j)
    }
}

pub spec fn CoreTerm.end<T: Lane>(self) -> Int {
  @to + if @term.opened.int() == 0 { 1 } else { 2 }
}

// The terms write to new columns that don't overlap, and `usages` point to those.
spec fn have_new_columns<T: Lane>(
  terms: Terms<T>,
  usages: [Usage<T>],
  core: [CoreTerm<T>],
) -> Bool {
  every k, each in core {
    each.to >= terms.columns.size
      and 0 <= each.term.column.int() < usages.size
      and usages[each.term.column.int()].column.int() == each.to
      and every earlier in 0..k { core[earlier].end() <= each.to }
  }
}

spec fn Usage.is_home<T: Lane>(self, column: Int) -> Bool {
  @column.int() == column and @terms == u8(@is_common)
}

spec fn are_home<T: Lane>(usages: [Usage<T>]) -> Bool {
  every column, usage in usages { usage.is_home(column) }
}

spec fn are_home_except<T: Lane>(usages: [Usage<T>], core: [CoreTerm<T>]) -> Bool {
  every column, usage in usages {
    usage.is_home(column) or core.any(each => each.term.column.int() == column)
  }
}

pub spec fn is_core<T: Lane>(
  terms: Terms<T>,
  usages: [Usage<T>],
  core: [CoreTerm<T>],
  dinners: [Dinner],
) -> Bool {
  opaque
  usages.size == terms.columns.size
    and are_whole(terms, core_terms(core), dinners)
    and have_new_columns(terms, usages, core)
    and are_home_except(usages, core)
}

// The core term's new columns have its jar's level, after these draws.
pub spec fn CoreTerm.is_drawn<T: Lane>(self, jars: [Jar], draws: [Draw], levels: [Int]) -> Bool {
  j = @term.draw.jar
  j < jars.size and holds(levels, @to, jars[j], drawn(jars, draws, j))
}

pub proof fn drawn_core_fits<T: Lane>(
  terms: Terms<T>,
  usages: [Usage<T>],
  core: [CoreTerm<T>],
  dinners: [Dinner],
  world: World,
) {
  spec after = world.before + terms.jars.menu_draws(dinners)

  require terms.has_layout(), is_core(terms, usages, core, dinners), terms.is_home(world)
  require every each in core { each.is_drawn(terms.jars.all, after, world.levels) }

  claim fits(terms, usages, World { before: after, levels: world.levels })

  unfold is_core(terms, usages, core, dinners)
}

proof fn Planner.nothing_is_merged<T: Lane>(self, terms: Terms<T>) {
  require @is_ready(terms), every mark in @marks { mark.stamp != @stamp }
  claim @has_only_merged(terms, @size)
}

proof fn Planner.nothing_is_in_rows<T: Lane>(self, terms: Terms<T>, first: Size, column: Int) {
  require @has_only_merged(terms, first)
  claim not @is_in_row(column)
}

proof fn core_load_fits<T: Lane>(
  terms: Terms<T>,
  tally: Tally<T>,
  dinners: [Dinner],
  d: Int,
  at: Int,
) {
  require terms.has_dinners(), terms.jars.menu_most(dinners) <= T.largest, 0 <= d < dinners.size

  spec draws = terms.exact_terms(dinners[d])

  require 0 <= at < draws.size, terms.has_term(draws[at])
  require tally.has_loads_of(terms, terms.menu_terms(dinners[..d]) + draws[..at])

  claim tally.load(draws[at].draw.jar) + amount(terms.jars.all, draws[at].draw)
    < T.largest * terms.jars.all[draws[at].draw.jar].size

  waiting = draws + terms.menu_terms(dinners[d + 1..])
  terms.terms_step(dinners, d)
  terms.terms_join(dinners[..d + 1], dinners[d + 1..])
  load_fits(terms, tally, terms.menu_terms(dinners[..d]), waiting, at, dinners)
}

proof fn Planner.core_is_merged<T: Lane>(self, terms: Terms<T>, first: Size, dinners: [Dinner]) {
  require @is_tallied(terms, first), @has_only_merged(terms, first), are_home(@usages)
  require @tally.counted == [], @tally.has_loads_of(terms, terms.menu_terms(dinners))
  require terms.jars.menu_most(dinners) <= T.largest

  spec emitted = @terms[first..@size]
  claim are_worth(terms, emitted, dinners, terms.jars.menu_fixed(dinners) + @tally.fixed)
  claim are_whole(terms, emitted, dinners)
  claim every column, mark in @marks {
    mark.end_term <= first or @terms[mark.end_term - 1].column.int() == column
  }

  has_loads_of_menu(terms, @tally, terms.menu_terms(dinners), dinners)
  balanced_core_is_worth(terms, @usages, emitted, @tally, dinners)
}

proof fn balanced_core_is_worth<T: Lane>(
  terms: Terms<T>,
  usages: [Usage<T>],
  emitted: [Term<T>],
  tally: Tally<T>,
  dinners: [Dinner],
) {
  require terms.has_layout(),
    terms.jars.is_valid(),
    usages.size == terms.columns.size,
    are_home(usages)
  require balances(terms, usages, emitted, tally),
    tally.counted == [],
    terms.jars.menu_most(dinners) <= T.largest
  require tally.loads == loads_of(terms.jars.all, terms.jars.menu_draws(dinners))
  claim are_worth(terms, emitted, dinners, terms.jars.menu_fixed(dinners) + tally.fixed)

  unfold balances(terms, usages, emitted, tally)
  prove every world: World {
    if terms.is_home(world) {
      sum = total(emitted, world.levels)
      0 <= sum <= T.largest
        and sum + tally.fixed
          == gain_of(terms.jars.all, world.before, terms.jars.menu_draws(dinners))
    }
  } by {
    terms.jars.lane_gain_fits(world.before, dinners)
  }
}

// `core` has the first of the merged terms, and `to` is the next free column.
spec fn have_moved<T: Lane>(
  terms: Terms<T>,
  usages: [Usage<T>],
  core: [CoreTerm<T>],
  emitted: [Term<T>],
  to: Int,
) -> Bool {
  opaque
  core.size <= emitted.size
    and terms.columns.size <= to <= terms.columns.size + 2 * core.size
    and (every k, each in core { each.term == emitted[k] and each.end() <= to })
    and have_new_columns(terms, usages, core)
    and are_home_except(usages, core)
}

// This is why `largest_lane` allows four columns for each jar.
proof fn next_column_fits<T: Lane>(
  terms: Terms<T>,
  usages: [Usage<T>],
  core: [CoreTerm<T>],
  emitted: [Term<T>],
  to: Int,
  dinners: [Dinner],
) {
  require terms.has_layout(),
    are_whole(terms, emitted, dinners),
    have_moved(terms, usages, core, emitted, to)
  claim 0 <= to <= T.largest

  pigeonhole_in_range(emitted, term => Int(term.draw.jar), 0, terms.jars.all.size)
}

proof fn one_more_has_moved<T: Lane>(
  terms: Terms<T>,
  usages: [Usage<T>],
  now_usages: [Usage<T>],
  core: [CoreTerm<T>],
  now: [CoreTerm<T>],
  emitted: [Term<T>],
  to: Int,
  dinners: [Dinner],
) {
  require terms.has_layout(),
    are_whole(terms, emitted, dinners),
    have_moved(terms, usages, core, emitted, to)
  require now.size == core.size + 1 <= emitted.size, now[..core.size] == core

  spec next = now[core.size]
  spec column = next.term.column.int()

  require next.term == emitted[core.size],
    next.to == to,
    0 <= column < usages.size == now_usages.size
  require now_usages == usages.with_item_at(column, now_usages[column]),
    now_usages[column].column.int() == to

  claim have_moved(terms, now_usages, now, emitted, next.end())
}

proof fn all_have_moved<T: Lane>(
  terms: Terms<T>,
  usages: [Usage<T>],
  core: [CoreTerm<T>],
  emitted: [Term<T>],
  to: Int,
  dinners: [Dinner],
) {
  require are_whole(terms, emitted, dinners), have_moved(terms, usages, core, emitted, to)
  require core.size == emitted.size, usages.size == terms.columns.size
  claim core_terms(core) == emitted
    and is_core(terms, usages, core, dinners)
    and are_home_except(usages, core)
}
