// Gives the same base scores as `scores.pair_scores`, with one first half in each vector lane.
// jars.stet explains the arithmetic, and plans.stet how second halves share their work.
part proofs/vector_scores

import masks
import cpu/simd512
import ./batches { Batch, Dinner }
import ./jars { Draw, drawn, gain_of, price_of }
import ./lanes { Lane, wrapped, wraps }
import ./leaders { BasePairing, Collector }
import ./plans { CoreTerm, Entry, Group, Part, Plan, Rows, core_terms, row_terms, row_total }
import ./terms { Term, Terms, World, holds, level, taken, total }
import ./truth { Truth }

// How many first halves are scored at once. With AVX-512, their sums stay in eight registers.
pub const block_size = 256
const width = 32
const vectors = block_size / width

// A number for each of a block's first halves, in memory or in registers.
type Row<T> = [T; block_size]
type Sums<T> = [[T; width]; vectors]
type LaneIndex = Int where 0 <= it < block_size

inline fn filled<T: Lane>(n: Int) -> Row<T> { [T.low_bits(n); block_size] }

inline fn no_sums<T: Lane>() -> Sums<T> { [[T.low_bits(0); width]; vectors] }

inline fn store<T: Lane>(edit row: Row<T>, sums: Sums<T>) {
  claim every lane in 0..block_size { row[lane] == in_lane(sums, lane) }

  for v in 0..vectors {
    for k in 0..width { row[v * width + k] = sums[v][k] }
  }
}

// Gives each lane a new sum, a vector at a time.
inline fn update<T: Lane>(edit sums: Sums<T>, new_sum: pure fn(LaneIndex, T) -> T) {
  claim every lane in 0..block_size {
    in_lane(sums, lane) == new_sum(lane, in_lane(old sums, lane))
  }

  for v in 0..vectors {
    invariant every lane in 0..block_size {
      in_lane(sums, lane)
        == if lane < v * width {
          new_sum(lane, in_lane(old sums, lane))
        } else {
          in_lane(old sums, lane)
        }
    }

    for k in 0..width {
      invariant every lane in 0..block_size {
        in_lane(sums, lane)
          == if lane < v * width + k {
            new_sum(lane, in_lane(old sums, lane))
          } else {
            in_lane(old sums, lane)
          }
      }

      sums[v][k] = new_sum(v * width + k, sums[v][k])
    }
  }
}

inline fn add_row<T: Lane>(edit sums: Sums<T>, row: Row<T>) {
  claim every lane in 0..block_size {
    wraps(in_lane(old sums, lane).int() + row[lane].int(), in_lane(sums, lane))
  }

  update(edit sums, (lane, sum) => sum.wrapping_add(row[lane]))
}

// Returns how many jars a term opens, in a lane that has `rest` in the open one.
inline fn opened<T: Lane>(term: Term<T>, rest: T) -> T {
  if rest < term.part { term.opened } else { term.opened.wrapping_sub(T.low_bits(1)) }
}

inline fn rest_after<T: Lane>(term: Term<T>, rest: T, size: T) -> T {
  left = rest.wrapping_sub(term.part)
  if rest < term.part { left.wrapping_add(size) } else { left }
}

inline fn spare_after<T: Lane>(term: Term<T>, rest: T, spare: T) -> T {
  count = opened(term, rest)
  max(spare, count).wrapping_sub(count)
}

// These two add a term to one lane's sum, for a jar that has no spare ones and for one that has.
inline fn plus_one<T: Lane>(sum: T, term: Term<T>, rest: T) -> T {
  if rest < term.part { sum.wrapping_add(term.price) } else { sum }
}

inline fn plus_many<T: Lane>(sum: T, term: Term<T>, rest: T, spare: T) -> T {
  bought = max(opened(term, rest), spare).wrapping_sub(spare)
  sum.wrapping_add(bought.wrapping_mul(term.price))
}

// Sums may wrap on the way, since a term can take back another, but a whole sum fits in its lane.
inline fn add_term<T: Lane>(edit sums: Sums<T>, columns: [Row<T>], term: Term<T>) {
  claim every lane in 0..block_size {
    wraps(in_lane(old sums, lane).int() + term.worth(levels_in(columns, lane)), in_lane(sums, lane))
  }

  rests = columns[term.column.int()]
  if term.opened == 0 {
    update(edit sums, (lane, sum) => plus_one(sum, term, rests[lane]))
  } else {
    spares = columns[term.column.int() + 1]
    update(edit sums, (lane, sum) => plus_many(sum, term, rests[lane], spares[lane]))
  }
}

inline fn add_terms<T: Lane>(edit sums: Sums<T>, columns: [Row<T>], added: [Term<T>]) {
  claim every lane in 0..block_size {
    wraps(
      in_lane(old sums, lane).int() + total(added, levels_in(columns, lane)),
      in_lane(sums, lane),
    )
  }

  for at, term in added {
    invariant every lane in 0..block_size {
      wraps(
        in_lane(old sums, lane).int() + total(added[..at], levels_in(columns, lane)),
        in_lane(sums, lane),
      )
    }

    add_term(edit sums, columns, term)
  }
}

simd fn push_stock<T: Lane>(terms: Terms<T>, edit columns: List<Row<T>>) {
  proved require columns.is_empty()
  claim has_stock(terms, columns) and columns.size == terms.columns.size

  simd512.enable()
  for column in terms.columns { columns.push([column.stock; block_size]) }
}

// Draws a term from one lane of the columns, and returns what it adds to that lane's score.
inline fn draw_term<T: Lane>(
  terms: Terms<T>,
  term: Term<T>,
  lane: LaneIndex,
  edit columns: [Row<T>],
  before: ProofOnly<List<Draw>>,
) -> Int {
  proved require terms.has_layout()
    and terms.has_term(term)
    and has_drawn(terms, columns, lane, before)
  claim has_drawn(terms, columns, lane, before + [term.draw])
    and only_changes(old columns, columns, lane, lane + 1)
  claim result == gain_of(terms.jars.all, before, [term.draw])

  proof term_is_drawable(terms, term, levels_in(columns, lane), before)
  column = term.column.int()
  rest = columns[column][lane]
  size = terms.columns[column].size
  var bought = Int(rest < term.part)
  columns[column][lane] = T.low_bits(rest.int() - term.part.int() + bought * size.int())
  if term.opened != 0 {
    left = columns[column + 1][lane].int() - opened(term, rest).int()
    columns[column + 1][lane] = T.low_bits(max(left, 0))
    bought = max(-left, 0)
  }

  proof term_is_drawn(terms, term, levels_in(old columns, lane), levels_in(columns, lane), before)
  bought * term.price.int()
}

// The same for some dinners.
inline fn draw_in_lane<T: Lane>(
  terms: Terms<T>,
  dinners: [Dinner],
  lane: LaneIndex,
  edit columns: [Row<T>],
  before: ProofOnly<List<Draw>>,
) -> Int {
  proved require terms.is_valid() and has_drawn(terms, columns, lane, before)
  claim has_drawn(terms, columns, lane, before + terms.jars.menu_draws(dinners))
    and only_changes(old columns, columns, lane, lane + 1)
  claim result
    == terms.jars.menu_fixed(dinners)
      + gain_of(terms.jars.all, before, terms.jars.menu_draws(dinners))

  var score = 0
  spec var done = before
  for d, dinner in dinners {
    invariant done == before + terms.jars.menu_draws(dinners[..d])
    invariant score
      == terms.jars.menu_fixed(dinners[..d])
        + price_of(terms.jars.all, done)
        - price_of(terms.jars.all, before)

    score += terms.spans[dinner].fixed
    for at, term in terms.of(dinner) {
      invariant done
        == before + terms.jars.menu_draws(dinners[..d]) + terms.jars.dinner_draws(dinner)[..at]

      // This lane holds the levels after those draws, and no other lane has changed.
      invariant has_drawn(terms, columns, lane, done)
        and only_changes(old columns, columns, lane, lane + 1)
      invariant score
        == terms.jars.menu_fixed(dinners[..d + 1])
          + price_of(terms.jars.all, done)
          - price_of(terms.jars.all, before)

      score += draw_term(terms, term, lane, edit columns, proof_only(done))
      spec done = done + [term.draw]
    }
  }

  score
}

// Copies one lane to those after it, up to `end`.
inline fn spread<T: Lane>(edit row: Row<T>, lane: LaneIndex, end: Size) {
  claim every other in 0..block_size {
    row[other] == (old row)[if lane <= other < end { lane } else { other }]
  }

  level = row[lane]
  row[lane..end].fill(level)
}

// The same for the columns of a core that has been drawn in one lane.
inline fn spread_core<T: Lane>(
  terms: Terms<T>,
  core: [Dinner],
  start: LaneIndex,
  end: Size,
  edit columns: [Row<T>],
) {
  spec draws = terms.jars.menu_draws(core)
  proved require terms.is_valid()
    and start < end <= block_size
    and has_drawn(terms, columns, start, draws)
  proved require every lane in start + 1..end { has_drawn(terms, columns, lane, []) }
  claim only_changes(old columns, columns, start, end)
  claim every lane in start..end { has_drawn(terms, columns, lane, draws) }

  proof nothing_is_spread(terms, columns, start, end, draws)
  for d, dinner in core {
    dinner_terms = terms.of(dinner)
    proof terms.terms_step(core, d)
    spec var seen = terms.menu_terms(core[..d])
    for term in dinner_terms {
      invariant only_changes(old columns, columns, start, end)
        and is_spread(terms, columns, start, end, draws, seen)

      spec was = columns
      spread(edit columns[term.column.int()], start, end)
      if term.opened != 0 { spread(edit columns[term.column.int() + 1], start, end) }
      proof term_is_spread(terms, was, columns, start, end, draws, seen, term)
      spec seen = seen + [term]
    }
  }

  proof core_is_spread(terms, columns, start, end, core)
}

// Draws each of the first halves from its lane of the columns, and returns what they score.
// Neighbors that have the same core draw it once.
simd fn draw_firsts<T: Lane>(
  terms: Terms<T>,
  firsts: Batch,
  menus: [u32],
  edit columns: [Row<T>],
) -> Row<Int> {
  proved require terms.is_valid() and has_stock(terms, columns) and menus.size <= block_size
  claim every lane, menu in menus {
    has_first(terms, columns, lane, firsts.exact_dinners(menu), result[lane])
  }

  simd512.enable()
  var scores = filled<Int>(0), start: Size = 0
  while start < menus.size {
    invariant start <= menus.size
      and every lane in start..block_size { has_drawn(terms, columns, lane, []) }
    invariant every lane in 0..start {
      has_first(terms, columns, lane, firsts.exact_dinners(menus[lane]), scores[lane])
    }

    end = firsts.end_of_core(menus, start)
    core = firsts.core(menus[start])
    spec draws = terms.jars.menu_draws(core)
    spec untouched = columns
    core_score = terms.constant + draw_in_lane(terms, core, start, edit columns, proof_only([]))
    proof other_lanes_stay(untouched, columns, start, start + 1)
    spread_core(terms, core, start, end, edit columns)
    proof other_lanes_stay(untouched, columns, start, end)
    for lane in start..end {
      invariant every other in 0..lane {
        has_first(terms, columns, other, firsts.exact_dinners(menus[other]), scores[other])
      }

      invariant every other in lane..end { has_drawn(terms, columns, other, draws) }

      spec was = columns
      extras = firsts.extras_of(menus[lane])
      scores[lane] = core_score + draw_in_lane(terms, extras, lane, edit columns, proof_only(draws))
      proof other_lanes_stay(was, columns, lane, lane + 1)
      proof terms.jars.draws_join(core, extras)
      proof jars.nothing_is_free(terms.jars.all)
    }

    start = end
  }

  // Lanes that have no menu score more than any limit, so that they're passed over.
  scores[menus.size..].fill(1 << 62)
  scores
}

// The rows go after the columns, in the same list. They only read the first `count` columns.
simd fn push_rows<T: Lane>(planned: Rows<T>, count: Size, edit columns: List<Row<T>>) {
  require count <= columns.size
  claim (old columns).is_prefix_of(columns)
    and are_summed(planned, (old columns)[..count], columns[(old columns).size..])

  simd512.enable()
  var start: u32 = 0
  for at, end in planned.ends {
    invariant start == (planned.ends.get(at - 1) else 0)
      and columns.size == (old columns).size + at
      and (old columns).is_prefix_of(columns)

    var sums = no_sums<T>(), row = filled<T>(0)
    add_terms(edit sums, columns[..count], planned.terms[start..end])
    store(edit row, sums)
    columns.push(row)
    start = end
  }
}

// What the first halves score with a core. That may not fit in a lane, so to pick out the low
// scores, lanes hold how far each is above the least. Capping that can only let a pairing through
// to the exact test.
type CoreScores<T> { exact: Row<Int>, above_least: Row<T>, least: Int }

// Writes the level that a core's term leaves in each lane to its own columns.
inline fn write_levels<T: Lane>(terms: Terms<T>, core_term: CoreTerm<T>, edit columns: [Row<T>]) {
  proved require core_term.term.column.int() + core_term.end() - core_term.to <= core_term.to
  claim is_written(terms, core_term, columns)
  claim every column in 0..columns.size {
    core_term.to <= column < core_term.end() or columns[column] == (old columns)[column]
  }

  CoreTerm { term, to } = core_term
  from = term.column.int()
  size = terms.columns[from].size
  var levels = no_sums<T>()
  rests = columns[from]
  update(edit levels, (lane, _) => rest_after(term, rests[lane], size))
  store(edit columns[to], levels)
  if term.opened == 0 { return }
  update(edit levels, (lane, _) => spare_after(term, columns[from][lane], columns[from + 1][lane]))
  store(edit columns[to + 1], levels)
}

// Adds a core's sums to the first halves' scores.
inline fn CoreScores.set<T: Lane>(edit self, first_scores: Row<Int>, sums: Sums<T>) {
  claim @is_ordered() and every lane in 0..block_size {
    @exact[lane] == first_scores[lane] + in_lane(sums, lane).int()
  }

  store(edit @above_least, sums)
  var least = Int.max_value()
  for lane in 0..block_size {
    invariant every other in 0..lane {
      least <= @exact[other] == first_scores[other] + @above_least[other].int()
    }

    @exact[lane] = first_scores[lane] + @above_least[lane].int()
    least = min(least, @exact[lane])
  }

  @least = least
  for lane in 0..block_size {
    @above_least[lane] = T.low_bits(min(@exact[lane] - least, T.largest))
  }
}

simd fn draw_core<T: Lane>(
  core: [CoreTerm<T>],
  terms: Terms<T>,
  first_scores: Row<Int>,
  edit columns: [Row<T>],
  edit scores: CoreScores<T>,
) {
  spec count = terms.columns.size
  spec base = (old columns).first_items(count)
  proved require count <= columns.size and are_apart(core, count)
  claim columns[..count] == base
    and every core_term in core { is_written(terms, core_term, columns) }
  claim scores.is_ordered() and every lane in 0..block_size {
    scores.exact[lane]
      == first_scores[lane] + wrapped<T>(total(core_terms(core), levels_in(base, lane)))
  }

  simd512.enable()
  var sums = no_sums<T>()
  for at, core_term in core {
    invariant columns[..count] == base and every k in 0..at { is_written(terms, core[k], columns) }
    invariant every lane in 0..block_size {
      wraps(total(core_terms(core)[..at], levels_in(base, lane)), in_lane(sums, lane))
    }

    add_term(edit sums, columns[..terms.columns.size], core_term.term)
    write_levels(terms, core_term, edit columns)
  }

  scores.set(first_scores, sums)
}

// An entry's sums, and a bit for each lane in which it may score within the limit.
type Hit<T> { entry: Size, sums: Row<T>, lanes: [u32; vectors] }

// Adds up an entry's rows and terms.
inline fn entry_sums<T: Lane>(
  part: Part<T>,
  more_rows: Size,
  at: Size,
  columns: [Row<T>],
  rows: [Row<T>],
) -> Sums<T> {
  claim every lane in 0..block_size {
    wraps(entry_total(part, more_rows, at, columns, rows, lane), in_lane(result, lane))
  }

  entry = part.entries[at]
  var sums = no_sums<T>()
  add_row(edit sums, rows[entry.row])
  if more_rows > 0 {
    others = part.more_rows.chunk(at, more_rows)
    for i, row in others {
      invariant every lane in 0..block_size {
        wraps(
          rows[entry.row][lane].int() + rows_total(others[..i], rows, lane),
          in_lane(sums, lane),
        )
      }

      add_row(edit sums, rows[row])
    }
  }

  add_terms(edit sums, columns, part.terms[entry.first_term..entry.end_term])
  sums
}

// Returns whether any lane's sum, with its core's, is at most `room`.
inline fn has_room<T: Lane>(sums: Sums<T>, above_least: Row<T>, room: T) -> Bool {
  claim result
    or every lane in 0..block_size { in_lane(sums, lane).capped_add(above_least[lane]) > room }

  var lowest = [T.low_bits(0); width]
  for k in 0..width { lowest[k] = sums[0][k].capped_add(above_least[k]) }
  for v in 1..vectors {
    for k in 0..width {
      lowest[k] = min(lowest[k], sums[v][k].capped_add(above_least[v * width + k]))
    }
  }

  masks.bitmask_x32(k => lowest[k] <= room) != 0
}

// The hot loop. It scores the entries from `start` to `end`, and stops at the first that's a hit.
simd fn next_hit<T: Lane>(
  part: Part<T>,
  more_rows: Size,
  start: Size,
  end: Size,
  columns: [Row<T>],
  rows: [Row<T>],
  core: CoreScores<T>,
  limit: Int,
  edit hit: Hit<T>,
) -> Bool {
  proved require core.is_ordered()
  claim if result {
    start <= hit.entry < end and hit.is_right(part, more_rows, columns, rows, core, limit)
  }

  // The entries that it passes over score more than the limit in every lane.
  claim every at in start..(if result { hit.entry } else { end }) {
    every lane in 0..block_size {
      lane_score(part, more_rows, at, columns, rows, core, lane) > limit
    }
  }

  simd512.enable()
  limit_above_least = limit - core.least
  for at in start..end {
    sums = entry_sums(part, more_rows, at, columns, rows)
    room = T.low_bits((limit_above_least - part.entries[at].fixed).clamp(0, T.largest))
    prove every lane in 0..block_size {
      lane_score(part, more_rows, at, columns, rows, core, lane)
        == core.exact[lane] + part.entries[at].fixed + in_lane(sums, lane).int()
    }

    if not has_room(sums, core.above_least, room) { continue }
    for v in 0..vectors {
      invariant every lane in 0..v * width {
        hit.has_lane(lane) or lane_score(part, more_rows, at, columns, rows, core, lane) > limit
      }

      hit.lanes[v] =
        masks.bitmask_x32(k => sums[v][k].capped_add(core.above_least[v * width + k]) <= room)
    }

    store(edit hit.sums, sums)
    hit.entry = at
    return true
  }

  false
}

// Offers the pairings of a hit that score within the limit.
inline fn Hit.offer<T: Lane, C: Collector>(
  self,
  entry: Entry,
  core: CoreScores<T>,
  menus: [u32],
  edit collector: C,
  truth: ProofOnly<Truth>,
) {
  proved require menus.size <= block_size and every lane, menu in menus {
    score = truth.base_score(menu, entry.menu)
    score == core.exact[lane] + entry.fixed + @sums[lane].int()
      and (@has_lane(lane) or score > collector.limit())
  }

  claim truth.goes_on(old collector, collector) and truth.has_offered(collector, menus, entry.menu)

  for v, mask in @lanes {
    invariant every lane, menu in menus {
      lane >= v * width or truth.has_pairing(collector, menu, entry.menu)
    }

    var left = u64(mask)
    while left != 0 {
      invariant truth.goes_on(old collector, collector)
        and every k in width..64 { not has_bit(left, k) }
      invariant every lane, menu in menus {
        lane >= (v + 1) * width
          or truth.has_pairing(collector, menu, entry.menu)
          or lane >= v * width and has_bit(left, lane - v * width)
      }

      lane = v * width + masks.first_set_bit(left)
      left = masks.clear_first_set_bit(left)
      base_score = core.exact[lane] + entry.fixed + @sums[lane].int()
      if base_score <= collector.limit() {
        collector.offer(BasePairing { base_score, first: menus[lane], second: entry.menu })
      }
    }
  }
}

// Scores a group whose core has been drawn.
inline fn score_group<T: Lane, C: Collector>(
  part: Part<T>,
  group: Group<T>,
  more_rows: Size,
  columns: [Row<T>],
  rows: [Row<T>],
  core: CoreScores<T>,
  menus: [u32],
  edit hit: Hit<T>,
  edit collector: C,
  truth: ProofOnly<Truth>,
) {
  proved require menus.size <= block_size
    and core.is_ordered()
    and group.end_entry <= part.entries.size
  proved require every at in group.first_entry..group.end_entry {
    every lane, menu in menus {
      lane_score(part, more_rows, at, columns, rows, core, lane)
        == truth.base_score(menu, part.entries[at].menu)
    }
  }

  claim truth.goes_on(old collector, collector)
  claim every at in group.first_entry..group.end_entry {
    truth.has_offered(collector, menus, part.entries[at].menu)
  }

  var start = group.first_entry
  loop {
    invariant truth.goes_on(old collector, collector) and start >= group.first_entry
    invariant every at in group.first_entry..min(start, group.end_entry) {
      truth.has_offered(collector, menus, part.entries[at].menu)
    }

    if not next_hit(
      part,
      more_rows,
      start,
      group.end_entry,
      columns,
      rows,
      core,
      collector.limit(),
      edit hit,
    ) {
      return
    }

    hit.offer(part.entries[hit.entry], core, menus, edit collector, truth)
    start = hit.entry + 1
  }
}

// Scores every pairing of the plan's second halves with `menus`, which are positions in `firsts`.
pub fn score_block<T: Lane, C: Collector>(
  terms: Terms<T>,
  plan: Plan<T>,
  firsts: Batch,
  menus: [u32],
  edit collector: C,
  truth: ProofOnly<Truth>,
) {
  require menus.size <= block_size
  proved require terms.is_valid() and terms.jars.gives_scores_of(truth.kitchen, truth.weight)
  proved require plan.is_right(terms, truth.seconds) and firsts == truth.firsts

  // Each pairing that's offered has its exact base score, and all the others are over the limit.
  claim truth.goes_on(old collector, collector)
  claim every second: u32 {
    if plan.has_menu(second) { truth.has_offered(collector, menus, second) }
  }

  column_count = terms.columns.size + plan.core_columns
  var memory = List<Row<T>>()
  memory.reserve_exact(column_count + plan.rows.ends.size)
  push_stock(terms, edit memory)
  first_scores = draw_firsts(terms, firsts, menus, edit memory)
  spec base = memory
  memory.grow_to(column_count, filled(0))
  push_rows(plan.rows, terms.columns.size, edit memory)
  spec rows = memory[column_count..]

  var core = CoreScores { exact: filled<Int>(0), above_least: filled<T>(0), least: 0 }
  var hit = Hit { entry: 0, sums: filled<T>(0), lanes: [0; vectors] }
  for p, part in plan.parts {
    for g, group in part.groups {
      invariant column_count <= memory.size
        and memory[..base.size] == base
        and memory[column_count..] == rows
      invariant every k in 0..p {
        every second in plan.parts[k].menus() { truth.has_offered(collector, menus, second) }
      }

      invariant every k in 0..g {
        every at, entry in part.entries {
          if part.groups[k].first_entry <= at < part.groups[k].end_entry {
            truth.has_offered(collector, menus, entry.menu)
          }
        }
      }

      proof group_is_drawable(terms, plan, truth.seconds, part, group)
      draw_core(group.core, terms, first_scores, edit memory[..column_count], edit core)
      proof group_is_exact(
        terms,
        plan,
        truth,
        part,
        group,
        menus,
        base,
        memory[..column_count],
        rows,
        first_scores,
        core,
      )
      score_group(
        part,
        group,
        plan.more_rows,
        memory[..column_count],
        memory[column_count..],
        core,
        menus,
        edit hit,
        edit collector,
        truth,
      )
    }
  }
}
