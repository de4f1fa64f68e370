// Why each lane ends up with the exact score of its pairing.
part of vector_scores

spec fn in_lane<T: Lane>(sums: Sums<T>, lane: Int) -> T {
  require 0 <= lane < block_size

  sums[lane / width][lane % width]
}

// What each column holds in one lane.
spec fn levels_in<T: Lane>(columns: [Row<T>], lane: Int) -> [Int] {
  opaque

  require 0 <= lane < block_size
  claim result.size == columns.size
    and every column, row in columns { result[column] == row[lane].int() }

  columns.map(row => row[lane].int())
}

spec fn has_stock<T: Lane>(terms: Terms<T>, columns: [Row<T>]) -> Bool {
  columns.size == terms.columns.size and every column, row in columns {
    every level in row { level == terms.columns[column].stock }
  }
}

// The lane has each jar's level, after these draws.
spec fn has_drawn<T: Lane>(terms: Terms<T>, columns: [Row<T>], lane: Int, draws: [Draw]) -> Bool {
  0 <= lane < block_size
    and terms.is_home(World { before: draws, levels: levels_in(columns, lane) })
}

spec fn has_first<T: Lane>(
  terms: Terms<T>,
  columns: [Row<T>],
  lane: Int,
  dinners: [Dinner],
  score: Int,
) -> Bool {
  has_drawn(terms, columns, lane, terms.jars.menu_draws(dinners))
    and score == terms.jars.score(dinners)
}

// No lane has changed, except from `start` to `end`.
spec fn only_changes<T: Lane>(was: [Row<T>], now: [Row<T>], start: Int, end: Int) -> Bool {
  was.size == now.size and every column in 0..was.size {
    every lane in 0..block_size {
      start <= lane < end or now[column][lane] == was[column][lane]
    }
  }
}

proof fn other_lanes_stay<T: Lane>(was: [Row<T>], now: [Row<T>], start: Int, end: Int) {
  require only_changes(was, now, start, end)
  claim every lane in 0..block_size {
    start <= lane < end or levels_in(now, lane) == levels_in(was, lane)
  }
}

// What a term finds in its columns, and what it has to leave there.
proof fn term_is_drawable<T: Lane>(terms: Terms<T>, term: Term<T>, levels: [Int], before: [Draw]) {
  require terms.has_layout(), terms.has_term(term), terms.is_home(World { before, levels })

  spec jar = terms.jars.all[term.draw.jar]
  spec column = term.column.int()
  spec (rest, spare) = (level(levels, column), level(levels, column + 1))
  claim 0 <= rest < jar.size == terms.columns[column].size.int() and 0 <= term.part.int() < jar.size
  claim term.opened == 0 or 0 <= spare
  claim gain_of(terms.jars.all, before, [term.draw]) == term.buys(rest, spare) * term.price.int()

  term.draws_exactly(
    jar,
    jars.amount(terms.jars.all, term.draw),
    drawn(terms.jars.all, before, term.draw.jar),
  )
  jars.gain_step(terms.jars.all, before, term.draw)
}

// The term has left the level that `was` in its own columns, in those at `to`.
spec fn leaves<T: Lane>(term: Term<T>, size: Int, was: [Int], now: [Int], to: Int) -> Bool {
  (rest, spare) = (level(was, term.column.int()), level(was, term.column.int() + 1))
  runs_out = rest < term.part.int()
  level(now, to) == rest - term.part.int() + (if runs_out { size } else { 0 })
    and (term.opened == 0
      or level(now, to + 1) == max(spare - term.opened.int() + if runs_out { 0 } else { 1 }, 0))
}

proof fn term_is_drawn<T: Lane>(
  terms: Terms<T>,
  term: Term<T>,
  was: [Int],
  now: [Int],
  before: [Draw],
) {
  require terms.has_layout(), terms.has_term(term), terms.is_home(World { before, levels: was })

  spec jar = terms.jars.all[term.draw.jar]
  spec column = term.column.int()

  require leaves(term, jar.size, was, now, column), was.size == now.size
  require every other in 0..was.size {
    other == column or other == column + 1 and term.opened != 0 or now[other] == was[other]
  }

  claim terms.is_home(World { before: before + [term.draw], levels: now })

  term.draws_exactly(
    jar,
    jars.amount(terms.jars.all, term.draw),
    drawn(terms.jars.all, before, term.draw.jar),
  )
}

// A jar has its level in each of the lanes, unless one of its terms has yet to be `seen`.
spec fn is_spread<T: Lane>(
  terms: Terms<T>,
  columns: [Row<T>],
  start: Int,
  end: Int,
  draws: [Draw],
  seen: [Term<T>],
) -> Bool {
  opaque
  0 <= start < end <= block_size and every j, jar in terms.jars.all {
    used = drawn(terms.jars.all, draws, j)
    j < terms.column_of.size and every lane in start..end {
      holds(levels_in(columns, lane), terms.column_of[j], jar, used)
        or lane > start and taken(terms.jars.all, seen, j) < used
    }
  }
}

proof fn nothing_is_spread<T: Lane>(
  terms: Terms<T>,
  columns: [Row<T>],
  start: Int,
  end: Int,
  draws: [Draw],
) {
  require terms.has_layout(), start < end <= block_size, has_drawn(terms, columns, start, draws)
  require every lane in start + 1..end { has_drawn(terms, columns, lane, []) }
  claim is_spread(terms, columns, start, end, draws, [])
}

proof fn term_is_spread<T: Lane>(
  terms: Terms<T>,
  was: [Row<T>],
  now: [Row<T>],
  start: Int,
  end: Int,
  draws: [Draw],
  seen: [Term<T>],
  term: Term<T>,
) {
  require terms.has_layout(),
    terms.has_term(term),
    0 <= start < end <= block_size,
    is_spread(terms, was, start, end, draws, seen)
  require was.size == now.size,
    every column in 0..was.size {
      is_its = column == term.column.int() or column == term.column.int() + 1 and term.opened != 0
      every lane in start..end {
        now[column][lane] == was[column][if is_its { start } else { lane }]
      }
    }

  claim is_spread(terms, now, start, end, draws, seen + [term])

  term.draws_exactly(terms.jars.all[term.draw.jar], jars.amount(terms.jars.all, term.draw), 0)
  prove every j, jar in terms.jars.all {
    every lane in start..end {
      used = drawn(terms.jars.all, draws, j)
      holds(levels_in(now, lane), terms.column_of[j], jar, used)
        or lane > start and taken(terms.jars.all, seen + [term], j) < used
    }
  } by {
    prove holds(levels_in(was, start), terms.column_of[j], jar, drawn(terms.jars.all, draws, j))
  }
}

proof fn core_is_spread<T: Lane>(
  terms: Terms<T>,
  columns: [Row<T>],
  start: Int,
  end: Int,
  core: [Dinner],
) {
  spec draws = terms.jars.menu_draws(core)

  require terms.is_valid(), is_spread(terms, columns, start, end, draws, terms.menu_terms(core))

  claim every lane in start..end { has_drawn(terms, columns, lane, draws) }

  prove every j in 0..terms.jars.all.size {
    taken(terms.jars.all, terms.menu_terms(core), j) == drawn(terms.jars.all, draws, j)
  } by {
    terms.menu_is_taken(core, j)
  }
}

spec fn is_summed<T: Lane>(added: [Term<T>], columns: [Row<T>], row: Row<T>) -> Bool {
  opaque
  every lane in 0..block_size { wraps(total(added, levels_in(columns, lane)), row[lane]) }
}

spec fn are_summed<T: Lane>(planned: Rows<T>, columns: [Row<T>], rows: [Row<T>]) -> Bool {
  rows.size == planned.ends.size and every r, row in rows {
    is_summed(row_terms(planned.terms, planned.ends, r), columns, row)
  }
}

// A core reads the first `count` columns, and each of its terms writes to others of its own.
spec fn are_apart<T: Lane>(core: [CoreTerm<T>], count: Int) -> Bool {
  every k, each in core {
    0 <= each.term.column.int()
      and each.term.column.int() + each.end() - each.to <= count <= each.to
      and every earlier in 0..k { core[earlier].end() <= each.to }
  }
}

spec fn is_written<T: Lane>(terms: Terms<T>, core_term: CoreTerm<T>, columns: [Row<T>]) -> Bool {
  opaque
  CoreTerm { term, to } = core_term
  from = term.column.int()
  0 <= from < min(terms.columns.size, to)
    and core_term.end() <= columns.size
    and every lane in 0..block_size {
      columns[to][lane] == rest_after(term, columns[from][lane], terms.columns[from].size)
        and (term.opened == 0
          or columns[to + 1][lane]
            == spare_after(term, columns[from][lane], columns[from + 1][lane]))
    }
}

// So a lane that's too far above the least has too high a score.
spec fn CoreScores.is_ordered<T: Lane>(self) -> Bool {
  every lane in 0..block_size { 0 <= @above_least[lane].int() <= @exact[lane] - @least }
}

spec fn rows_total<T: Lane>(chosen: [u32], rows: [Row<T>], lane: Int) -> Int {
  require 0 <= lane < block_size

  chosen.sum(row => if row < rows.size { rows[row][lane].int() } else { 0 })
}

spec fn other_rows<T: Lane>(part: Part<T>, more_rows: Size, at: Int) -> [u32] {
  part.more_rows.slice(at * more_rows, at * more_rows + more_rows) else []
}

// What an entry's rows and terms add up to in one lane, if nothing wraps.
spec fn entry_total<T: Lane>(
  part: Part<T>,
  more_rows: Size,
  at: Int,
  columns: [Row<T>],
  rows: [Row<T>],
  lane: Int,
) -> Int {
  opaque

  require 0 <= lane < block_size

  entry = part.entries.get(at) else return 0
  emitted = part.terms.slice(entry.first_term, entry.end_term) else []
  rows_total([entry.row], rows, lane)
    + rows_total(other_rows(part, more_rows, at), rows, lane)
    + total(emitted, levels_in(columns, lane))
}

// The score that the vectors give it there.
spec fn lane_score<T: Lane>(
  part: Part<T>,
  more_rows: Size,
  at: Int,
  columns: [Row<T>],
  rows: [Row<T>],
  core: CoreScores<T>,
  lane: Int,
) -> Int {
  opaque

  require 0 <= lane < block_size

  entry = part.entries.get(at) else return 0
  core.exact[lane] + entry.fixed + wrapped<T>(entry_total(part, more_rows, at, columns, rows, lane))
}

spec fn Hit.has_lane<T: Lane>(self, lane: Int) -> Bool {
  0 <= lane < block_size and has_bit(u64(@lanes[lane / width]), lane % width)
}

spec fn Hit.is_right<T: Lane>(
  self,
  part: Part<T>,
  more_rows: Size,
  columns: [Row<T>],
  rows: [Row<T>],
  core: CoreScores<T>,
  limit: Int,
) -> Bool {
  @entry < part.entries.size and every lane in 0..block_size {
    score = lane_score(part, more_rows, @entry, columns, rows, core, lane)
    score == core.exact[lane] + part.entries[@entry].fixed + @sums[lane].int()
      and (@has_lane(lane) or score > limit)
  }
}

spec fn is_planned<T: Lane>(
  terms: Terms<T>,
  plan: Plan<T>,
  seconds: Batch,
  part: Part<T>,
  group: Group<T>,
) -> Bool {
  terms.is_valid()
    and plan.is_right(terms, seconds)
    and part.has_group(terms, plan.is_common, plan.row_of, seconds, part.terms, group)
}

proof fn group_is_drawable<T: Lane>(
  terms: Terms<T>,
  plan: Plan<T>,
  seconds: Batch,
  part: Part<T>,
  group: Group<T>,
) {
  require is_planned(terms, plan, seconds, part, group)
  claim are_apart(group.core, terms.columns.size) and group.end_entry <= part.entries.size
}

proof fn written_is_drawn<T: Lane>(
  terms: Terms<T>,
  core_term: CoreTerm<T>,
  dinners: [Dinner],
  columns: [Row<T>],
  lane: Int,
  before: [Draw],
) {
  require terms.has_layout(),
    plans.is_whole(terms, core_term.term, dinners),
    is_written(terms, core_term, columns)
  require has_drawn(terms, columns, lane, before)
  claim core_term.is_drawn(
    terms.jars.all,
    before + terms.jars.menu_draws(dinners),
    levels_in(columns, lane),
  )

  CoreTerm { term, to } = core_term
  (j, levels) = (term.draw.jar, levels_in(columns, lane))
  term.draws_exactly(
    terms.jars.all[j],
    drawn(terms.jars.all, terms.jars.menu_draws(dinners), j),
    drawn(terms.jars.all, before, j),
  )
  prove leaves(term, terms.jars.all[j].size, levels, levels, to)
}

// The columns that cores write make no difference to the jars' own.
proof fn home_is_kept<T: Lane>(terms: Terms<T>, before: [Draw], base: [Int], levels: [Int]) {
  require terms.has_layout(), base.size == terms.columns.size, base.is_prefix_of(levels)
  require terms.is_home(World { before, levels: base })
  claim terms.is_home(World { before, levels })
}

proof fn row_is_right<T: Lane>(
  terms: Terms<T>,
  plan: Plan<T>,
  dinner: Dinner,
  base: [Row<T>],
  rows: [Row<T>],
  lane: Int,
  levels: [Int],
) {
  require terms.is_valid(),
    plan.rows.are_right(terms, plan.is_common, plan.row_of),
    are_summed(plan.rows, base, rows)
  require 0 <= lane < block_size,
    base.size == terms.columns.size,
    levels_in(base, lane).is_prefix_of(levels)
  require dinner < plan.row_of.size, plan.row_of[dinner] != 0
  claim plan.row_of[dinner] < rows.size
    and wraps(
      row_total(plan.is_common, terms.exact_terms(dinner), levels),
      rows[plan.row_of[dinner]][lane],
    )

  own = terms.exact_terms(dinner)
  unfold is_summed(
    row_terms(plan.rows.terms, plan.rows.ends, plan.row_of[dinner]),
    base,
    rows[plan.row_of[dinner]],
  )
  terms.has_valid_jars()
  prove every term in own { term.worth(levels_in(base, lane)) == term.worth(levels) }
}

proof fn rows_are_right<T: Lane>(
  terms: Terms<T>,
  plan: Plan<T>,
  extras: [Dinner],
  base: [Row<T>],
  rows: [Row<T>],
  lane: Int,
  levels: [Int],
) {
  require terms.is_valid(),
    plan.rows.are_right(terms, plan.is_common, plan.row_of),
    are_summed(plan.rows, base, rows)
  require 0 <= lane < block_size,
    base.size == terms.columns.size,
    levels_in(base, lane).is_prefix_of(levels)
  require every dinner in extras { dinner < plan.row_of.size and plan.row_of[dinner] != 0 }
  claim wraps(
    rows_total(plans.rows_of(plan.row_of, extras), rows, lane)
      - row_total(plan.is_common, terms.menu_terms(extras), levels),
    T.low_bits(0),
  )

  if extras.last() is some(last) {
    earlier = extras[..extras.size - 1]
    rows_are_right(terms, plan, earlier, base, rows, lane, levels)
    row_is_right(terms, plan, last, base, rows, lane, levels)
    terms.terms_step(extras, extras.size - 1)
  }
}

// A lane's sum is the part of the extras' cost that the plan left to it.
proof fn entry_is_exact<T: Lane>(
  terms: Terms<T>,
  plan: Plan<T>,
  seconds: Batch,
  part: Part<T>,
  group: Group<T>,
  at: Int,
  base: [Row<T>],
  columns: [Row<T>],
  rows: [Row<T>],
  lane: Int,
  before: [Draw],
) {
  require is_planned(terms, plan, seconds, part, group),
    group.first_entry <= at < group.end_entry <= part.entries.size
  require 0 <= lane < block_size,
    base.size == terms.columns.size,
    base.is_prefix_of(columns),
    are_summed(plan.rows, base, rows)
  require plans.fits(terms, group.usages, World { before, levels: levels_in(columns, lane) })

  spec extras = seconds.exact_extras(part.entries[at].menu)
  claim wrapped<T>(entry_total(part, plan.more_rows, at, columns, rows, lane))
      + part.entries[at].fixed
      - group.fixed
    == terms.jars.menu_fixed(extras)
      + gain_of(terms.jars.all, before, terms.jars.menu_draws(extras))

  entry = part.entries[at]
  levels = levels_in(columns, lane)
  unfold part.has_group(terms, plan.is_common, plan.row_of, seconds, part.terms, group)

  prove every dinner in extras { seconds.extras.has(dinner) } by {
    unfold seconds.exact_extras(entry.menu)
  }

  rows_are_right(terms, plan, extras, base, rows, lane, levels)
  chosen = plans.rows_of(plan.row_of, extras)
  if extras.is_empty() {
    unfold is_summed(row_terms(plan.rows.terms, plan.rows.ends, 0), base, rows[0])
  } else {
    prove chosen == [entry.row] + other_rows(part, plan.more_rows, at)
  }
}

proof fn halves_add_up(all: jars.Jars, first: [Dinner], core: [Dinner], extras: [Dinner]) {
  spec before = all.menu_draws(first)
  claim all.score(first + (core + extras))
    == all.score(first)
      + all.menu_fixed(core)
      + gain_of(all.all, before, all.menu_draws(core))
      + all.menu_fixed(extras)
      + gain_of(all.all, before + all.menu_draws(core), all.menu_draws(extras))

  all.draws_join(first, core + extras)
}

proof fn lane_is_exact<T: Lane>(
  terms: Terms<T>,
  plan: Plan<T>,
  seconds: Batch,
  part: Part<T>,
  group: Group<T>,
  at: Int,
  base: [Row<T>],
  columns: [Row<T>],
  rows: [Row<T>],
  core: CoreScores<T>,
  lane: Int,
  first: [Dinner],
) {
  require is_planned(terms, plan, seconds, part, group),
    group.first_entry <= at < group.end_entry <= part.entries.size
  require base.size == terms.columns.size,
    base.is_prefix_of(columns),
    are_summed(plan.rows, base, rows)
  require has_drawn(terms, base, lane, terms.jars.menu_draws(first))
  require every core_term in group.core { is_written(terms, core_term, columns) }
  require core.exact[lane]
    == terms.jars.score(first) + wrapped<T>(total(core_terms(group.core), levels_in(base, lane)))
  claim lane_score(part, plan.more_rows, at, columns, rows, core, lane)
    == terms.jars.score(first + seconds.exact_dinners(part.entries[at].menu))

  (before, levels) = (terms.jars.menu_draws(first), levels_in(columns, lane))
  after = before + terms.jars.menu_draws(group.dinners)
  unfold part.has_group(terms, plan.is_common, plan.row_of, seconds, part.terms, group)

  home_is_kept(terms, before, levels_in(base, lane), levels)
  prove every core_term in group.core { core_term.is_drawn(terms.jars.all, after, levels) } by {
    written_is_drawn(terms, core_term, group.dinners, columns, lane, before)
  }

  plans.drawn_core_fits(terms, group.usages, group.core, group.dinners, World { before, levels })
  entry_is_exact(terms, plan, seconds, part, group, at, base, columns, rows, lane, after)
  halves_add_up(terms.jars, first, group.dinners, seconds.exact_extras(part.entries[at].menu))
}

proof fn group_is_exact<T: Lane>(
  terms: Terms<T>,
  plan: Plan<T>,
  truth: Truth,
  part: Part<T>,
  group: Group<T>,
  menus: [u32],
  base: [Row<T>],
  columns: [Row<T>],
  rows: [Row<T>],
  first_scores: Row<Int>,
  core: CoreScores<T>,
) {
  require is_planned(terms, plan, truth.seconds, part, group),
    terms.jars.gives_scores_of(truth.kitchen, truth.weight)
  require group.end_entry <= part.entries.size, menus.size <= block_size
  require base.size == terms.columns.size,
    base.is_prefix_of(columns),
    are_summed(plan.rows, base, rows)
  require every lane, menu in menus {
    has_first(terms, base, lane, truth.firsts.exact_dinners(menu), first_scores[lane])
  }

  require every core_term in group.core { is_written(terms, core_term, columns) }
  require every lane in 0..block_size {
    core.exact[lane]
      == first_scores[lane] + wrapped<T>(total(core_terms(group.core), levels_in(base, lane)))
  }

  claim every at in group.first_entry..group.end_entry {
    every lane, menu in menus {
      lane_score(part, plan.more_rows, at, columns, rows, core, lane)
        == truth.base_score(menu, part.entries[at].menu)
    }
  } by {
    first = truth.firsts.exact_dinners(menu)
    lane_is_exact(
      terms, plan, truth.seconds, part, group, at, base, columns, rows, core, lane, first,
    )
  }
}
