// Gives the same scores as `scores.pair_scores`, with one first half in each vector lane.
// jars.stet explains the arithmetic, and plans.stet how second halves share their work.
import masks
import cpu/simd512
import ./batches { Batch, Dinner }
import ./lanes { Lane }
import ./plans { CoreTerm, Part, Plan, Rows }
import ./terms { Term, Terms }

// How many first halves are scored at once. With AVX-512, their sums stay in eight registers.
pub const block_size = 256
const width = 32
const vectors = block_size / width

// A number for each of a block's first halves, in memory or in registers.
type Row<T> = [T; block_size]
type Sums<T> = [[T; width]; vectors]
type LaneIndex = Int where 0 <= it < block_size

inline fn filled<T: Lane>(n: Int) -> Row<T> { [T.low_bits(n); block_size] }

inline fn no_sums<T: Lane>() -> Sums<T> { [[T.low_bits(0); width]; vectors] }

inline fn store<T: Lane>(edit row: Row<T>, sums: Sums<T>) {
  for v in 0..vectors {
    for k in 0..width { row[v * width + k] = sums[v][k] }
  }
}

inline fn add_row<T: Lane>(edit sums: Sums<T>, row: Row<T>) {
  for v in 0..vectors {
    for k in 0..width { sums[v][k] = sums[v][k].wrapping_add(row[v * width + k]) }
  }
}

// Returns how many jars a term opens, in a lane that has `rest` in the open one.
inline fn opened<T: Lane>(term: Term<T>, rest: T) -> T {
  if rest < term.part { term.opened } else { term.opened.wrapping_sub(T.low_bits(1)) }
}

inline fn rest_after<T: Lane>(term: Term<T>, rest: T, size: T) -> T {
  left = rest.wrapping_sub(term.part)
  if rest < term.part { left.wrapping_add(size) } else { left }
}

// Sums may wrap on the way, since a term can take back another, but a whole sum fits in its lane.
inline fn add_term<T: Lane>(edit sums: Sums<T>, columns: [Row<T>], term: Term<T>) {
  rests = columns[term.column.int()]
  if term.opened == 0 {
    for v in 0..vectors {
      for k in 0..width {
        sum = sums[v][k]
        sums[v][k] = if rests[v * width + k] < term.part {
          sum.wrapping_add(term.price)
        } else {
          sum
        }
      }
    }
  } else {
    spares = columns[term.column.int() + 1]
    for v in 0..vectors {
      for k in 0..width {
        spare = spares[v * width + k]
        bought = max(opened(term, rests[v * width + k]), spare).wrapping_sub(spare)
        sums[v][k] = sums[v][k].wrapping_add(bought.wrapping_mul(term.price))
      }
    }
  }
}

simd fn push_stock<T: Lane>(terms: Terms<T>, edit columns: List<Row<T>>) {
  simd512.enable()
  for column in terms.columns { columns.push([column.stock; block_size]) }
}

// Draws dinners from one lane of the columns, and returns what they add to its score.
inline fn draw_in_lane<T: Lane>(
  terms: Terms<T>,
  dinners: [Dinner],
  lane: LaneIndex,
  edit columns: [Row<T>],
) -> Int {
  var score = 0
  for dinner in dinners {
    score += terms.spans[dinner].fixed
    for term in terms.of(dinner) {
      column = term.column.int()
      rest = columns[column][lane]
      size = terms.columns[column].size
      var bought = Int(rest < term.part)
      columns[column][lane] = T.low_bits(rest.int() - term.part.int() + bought * size.int())
      if term.opened != 0 {
        left = columns[column + 1][lane].int() - opened(term, rest).int()
        columns[column + 1][lane] = T.low_bits(max(left, 0))
        bought = max(-left, 0)
      }

      score += bought * term.price.int()
    }
  }

  score
}

// Copies one lane to those after it, up to `end`.
inline fn spread<T: Lane>(edit row: Row<T>, lane: LaneIndex, end: Size) {
  level = row[lane]
  row[lane..end].fill(level)
}

// Draws each of the first halves from its lane of the columns, and returns what they score.
// Neighbors that have the same core draw it once.
simd fn draw_firsts<T: Lane>(
  terms: Terms<T>,
  firsts: Batch,
  menus: [u32],
  edit columns: [Row<T>],
) -> Row<Int> {
  simd512.enable()
  var scores = filled<Int>(0), start = 0
  for same_core in menus.chunks_by(menu => firsts.core_of[menu]) {
    end = start + same_core.size
    core = firsts.core(same_core[0])
    core_score = terms.constant + draw_in_lane(terms, core, start, edit columns)
    for dinner in core {
      for term in terms.of(dinner) {
        spread(edit columns[term.column.int()], start, end)
        if term.opened != 0 { spread(edit columns[term.column.int() + 1], start, end) }
      }
    }

    for lane in start..end {
      scores[lane] =
        core_score + draw_in_lane(terms, firsts.extras_of(menus[lane]), lane, edit columns)
    }

    start = end
  }

  // Lanes that have no menu score more than any limit, so that they're passed over.
  scores[menus.size..].fill(1 << 62)
  scores
}

// The rows go after the columns, in the same list.
simd fn push_rows<T: Lane>(planned: Rows<T>, edit columns: List<Row<T>>) {
  simd512.enable()
  var start: u32 = 0
  for end in planned.ends {
    var sums = no_sums<T>(), row = filled<T>(0)
    for term in planned.terms[start..end] { add_term(edit sums, columns, term) }
    store(edit row, sums)
    columns.push(row)
    start = end
  }
}

// What the first halves score with a core. That may not fit in a lane, so to pick out the low
// scores, lanes hold how far each is above the least. Capping that can only let a pairing through
// to the exact test.
type CoreScores<T> { exact: Row<Int>, above_least: Row<T>, least: Int }

simd fn draw_core<T: Lane>(
  core: [CoreTerm<T>],
  terms: Terms<T>,
  first_scores: Row<Int>,
  edit columns: [Row<T>],
  edit scores: CoreScores<T>,
) {
  simd512.enable()
  var sums = no_sums<T>()
  for CoreTerm { term, to } in core {
    add_term(edit sums, columns, term)
    from = term.column.int()
    size = terms.columns[from].size
    var levels = no_sums<T>()
    rests = columns[from]
    for v in 0..vectors {
      for k in 0..width { levels[v][k] = rest_after(term, rests[v * width + k], size) }
    }

    store(edit columns[to], levels)
    if term.opened == 0 { continue }
    for v in 0..vectors {
      for k in 0..width {
        count = opened(term, columns[from][v * width + k])
        levels[v][k] = max(columns[from + 1][v * width + k], count).wrapping_sub(count)
      }
    }

    store(edit columns[to + 1], levels)
  }

  store(edit scores.above_least, sums)
  var least = Int.max_value()
  for lane in 0..block_size {
    scores.exact[lane] = first_scores[lane] + scores.above_least[lane].int()
    least = min(least, scores.exact[lane])
  }

  scores.least = least
  for lane in 0..block_size {
    scores.above_least[lane] = T.low_bits(min(scores.exact[lane] - least, T.largest))
  }
}

// An entry's sums, and a bit for each lane in which it may score within the limit.
type Hit<T> { entry: Size, sums: Row<T>, lanes: [u32; vectors] }

fn Hit.each_lane(self, visit: fn(Int)) {
  for v, mask in @lanes {
    var left = u64(mask)
    while left != 0 {
      visit(v * width + masks.first_set_bit(left))
      left = masks.clear_first_set_bit(left)
    }
  }
}

// The hot loop. It scores the entries from `start` to `end`, and stops at the first that's a hit.
simd fn next_hit<T: Lane>(
  part: Part<T>,
  more_rows: Size,
  start: Size,
  end: Size,
  columns: [Row<T>],
  rows: [Row<T>],
  core: CoreScores<T>,
  limit: Int,
  edit hit: Hit<T>,
) -> Bool {
  simd512.enable()
  limit_above_least = limit - core.least
  for at in start..end {
    entry = part.entries[at]
    var sums = no_sums<T>()
    add_row(edit sums, rows[entry.row])
    if more_rows > 0 {
      for row in part.more_rows.chunk(at, more_rows) { add_row(edit sums, rows[row]) }
    }

    for term in part.terms[entry.first_term..entry.end_term] { add_term(edit sums, columns, term) }

    var lowest = [T.low_bits(0); width]
    for k in 0..width { lowest[k] = sums[0][k].capped_add(core.above_least[k]) }
    for v in 1..vectors {
      for k in 0..width {
        lowest[k] = min(lowest[k], sums[v][k].capped_add(core.above_least[v * width + k]))
      }
    }

    room = T.low_bits((limit_above_least - entry.fixed).clamp(0, T.largest))
    if masks.bitmask_x32(k => lowest[k] <= room) == 0 { continue }
    for v in 0..vectors {
      hit.lanes[v] =
        masks.bitmask_x32(k => sums[v][k].capped_add(core.above_least[v * width + k]) <= room)
    }

    store(edit hit.sums, sums)
    hit.entry = at
    return true
  }

  false
}

// Scores every pairing of the plan's second halves with `menus`, which are positions in `firsts`.
// Those that score at most the limit are passed to `found`, as two positions and a score, and it
// returns the limit from then on.
pub fn score_block<T: Lane>(
  terms: Terms<T>,
  plan: Plan<T>,
  firsts: Batch,
  menus: [u32],
  first_limit: Int,
  found: fn(u32, u32, Int) -> Int,
) {
  require menus.size <= block_size

  column_count = terms.columns.size + plan.core_columns
  var memory = List<Row<T>>()
  memory.reserve_exact(column_count + plan.rows.ends.size)
  push_stock(terms, edit memory)
  memory.grow_to(column_count, filled(0))
  first_scores = draw_firsts(terms, firsts, menus, edit memory)
  push_rows(plan.rows, edit memory)

  var limit = first_limit
  var core = CoreScores { exact: filled<Int>(0), above_least: filled<T>(0), least: 0 }
  var hit = Hit { entry: 0, sums: filled<T>(0), lanes: [0; vectors] }
  for part in plan.parts {
    for group in part.groups {
      draw_core(group.core, terms, first_scores, edit memory, edit core)
      var start = group.first_entry
      while next_hit(
        part,
        plan.more_rows,
        start,
        group.end_entry,
        memory[..column_count],
        memory[column_count..],
        core,
        limit,
        edit hit,
      ) {
        entry = part.entries[hit.entry]
        start = hit.entry + 1
        hit.each_lane(lane => {
          score = core.exact[lane] + entry.fixed + hit.sums[lane].int()
          if score <= limit { limit = found(menus[lane], entry.menu, score) }
        })
      }
    }
  }
}
