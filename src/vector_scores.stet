// Gives the same scores as `scores.pair_scores`, with one first half in each vector lane.
// jars.stet explains the arithmetic, and plans.stet how second halves share their work.
import hint
import masks
import cpu/simd512
import ./batches { Batch }
import ./jars { Jars, Level }
import ./lanes { Lane }
import ./plans { CoreTerm, Plan, Term }

// How many first halves are scored at once. With AVX-512, their sums stay in eight registers.
pub const block_size = 256
const width = 32
const vectors = block_size / width

// A number for each of a block's first halves.
type Row<T> = [[T; width]; vectors]

inline fn filled<T: Lane>(n: Int) -> Row<T> { [[T.low_bits(n); width]; vectors] }

// Draws each first half's dinners from its lane of the columns, and returns what that scores.
// Lanes that have no menu repeat the last one.
inline fn draw_firsts<T: Lane>(
  jars: Jars,
  plan: Plan<T>,
  firsts: Batch,
  start: Size,
  edit columns: [Row<T>],
) -> Row<Int> {
  var scores = filled<Int>(jars.constant)
  for v in 0..vectors {
    for k in 0..width {
      menu = min(start + v * width + k, firsts.size() - 1)
      var score = 0
      for dinners in [firsts.core(menu), firsts.extras_of(menu)] {
        for dinner in dinners {
          score += jars.costs[dinner].fixed
          for draw in jars.draws(dinner) {
            jar = jars.all[draw.jar]
            column = plan.column_of[draw.jar]
            var level = Level { rest: u32.wrap(columns[column][v][k].int()), spare: 0 }
            if jar.stock.spare > 0 {
              level.spare = u32.wrap(columns[column + 1][v][k].int())
              score += Int(level.draw(jar.size, draw)) * jar.price
              columns[column + 1][v][k] = T.low_bits(level.spare)
            } else {
              score += Int(level.draw(jar.size, draw)) * jar.price
            }

            columns[column][v][k] = T.low_bits(level.rest)
          }
        }
      }

      scores[v][k] += score
    }
  }

  scores
}

// Returns how many jars a term opens, in a lane that has `rest` in the open one.
inline fn opened<T: Lane>(term: Term<T>, rest: T) -> T {
  if rest < term.part { term.opened } else { term.opened.wrapping_sub(T.low_bits(1)) }
}

// The hot loop. Sums may wrap on the way, since a term can take back another, but a whole sum fits.
inline fn add_term<T: Lane>(edit sums: Row<T>, columns: [Row<T>], term: Term<T>) {
  rests = columns[term.column.int()]
  if term.opened == 0 {
    for v in 0..vectors {
      for k in 0..width {
        sums[v][k] = if rests[v][k] < term.part {
          sums[v][k].wrapping_add(term.price)
        } else {
          sums[v][k]
        }
      }
    }
  } else {
    spares = columns[term.column.int() + 1]
    for v in 0..vectors {
      for k in 0..width {
        bought = max(opened(term, rests[v][k]), spares[v][k]).wrapping_sub(spares[v][k])
        sums[v][k] = sums[v][k].wrapping_add(bought.wrapping_mul(term.price))
      }
    }
  }
}

// Writes the levels that a core's term leaves.
inline fn write_levels<T: Lane>(edit columns: [Row<T>], core: CoreTerm<T>) {
  term = core.term
  var levels = filled<T>(0)
  rests = columns[term.column.int()]
  for v in 0..vectors {
    for k in 0..width {
      left = rests[v][k].wrapping_sub(term.part)
      levels[v][k] = if rests[v][k] < term.part { left.wrapping_add(core.size) } else { left }
    }
  }

  columns[core.to] = levels
  if term.opened == 0 { return }
  for v in 0..vectors {
    for k in 0..width {
      count = opened(term, columns[term.column.int()][v][k])
      levels[v][k] = max(columns[term.column.int() + 1][v][k], count).wrapping_sub(count)
    }
  }

  columns[core.to + 1] = levels
}

// Scores every pairing of the plan's second halves with a block of `firsts`, from `start` on.
// Those that score at most `limit` are passed to `found`, as two positions and a score, and it
// returns the limit from then on.
pub simd fn score_block<T: Lane>(
  jars: Jars,
  plan: Plan<T>,
  firsts: Batch,
  start: Size,
  first_limit: Int,
  found: fn(Size, Size, Int) -> Int,
) {
  simd512.enable()
  var columns = List<Row<T>>()
  columns.reserve_exact(plan.column_count)
  for jar in jars.all {
    columns.push(filled(jar.stock.rest))
    if jar.stock.spare > 0 { columns.push(filled(jar.stock.spare)) }
  }

  columns.grow_to(plan.column_count, filled(0))
  first_scores = draw_firsts(jars, plan, firsts, start, edit columns)

  var rows = List<Row<T>>()
  rows.reserve_exact(plan.rows.size)
  for terms in plan.rows {
    var sums = filled<T>(0)
    for term in terms { add_term(edit sums, columns, term) }
    rows.push(sums)
  }

  var limit = first_limit
  var scores = filled<Int>(0), above_least = filled<T>(0), spilled = filled<T>(0)
  for group in plan.groups {
    var core_sums = filled<T>(0)
    for core in group.core {
      add_term(edit core_sums, columns, core.term)
      write_levels(edit columns, core)
    }

    // These scores may not fit in a lane. So to pick out the low ones, lanes hold how far each is
    // above the least. Capping that can only let a pairing through to the exact test.
    spilled = core_sums
    var least = Int.max_value()
    for v in 0..vectors {
      for k in 0..width { scores[v][k] = first_scores[v][k] +% spilled[v][k].int() }
    }

    for v in 0..vectors {
      for k in 0..width { least = min(least, scores[v][k]) }
    }

    for v in 0..vectors {
      for k in 0..width {
        above_least[v][k] = T.low_bits(min(scores[v][k] -% least, T.largest))
      }
    }

    var first_term: Size = 0, next_row: Size = 0
    for entry in group.entries {
      var sums = filled<T>(0)
      if plan.rows_in_an_entry > 0 { sums = rows[group.rows[next_row]] }
      for i in 1..plan.rows_in_an_entry {
        row = rows[group.rows[next_row + i]]
        for v in 0..vectors {
          for k in 0..width { sums[v][k] = sums[v][k].wrapping_add(row[v][k]) }
        }
      }

      for term in group.terms[first_term..entry.end_term] { add_term(edit sums, columns, term) }
      (first_term, next_row) = (entry.end_term, next_row + plan.rows_in_an_entry)

      var lowest = [T.low_bits(T.largest); width]
      for v in 0..vectors {
        for k in 0..width {
          lowest[k] = min(lowest[k], sums[v][k].capped_add(above_least[v][k]))
        }
      }

      room = T.low_bits((limit - entry.fixed - least).clamp(0, T.largest))
      if masks.bitmask_x32(k => lowest[k] <= room) == 0 { continue }

      hint.cold_path()
      spilled = sums
      var v = 0
      while v < vectors {
        var low = u64(masks.bitmask_x32(k => spilled[v][k].capped_add(above_least[v][k]) <= room))
        while low != 0 {
          k = masks.first_set_bit(low)
          low = masks.clear_first_set_bit(low)
          first = start + v * width + k
          score = scores[v][k] + entry.fixed + spilled[v][k].int()
          if score <= limit and first < firsts.size() { limit = found(first, entry.menu, score) }
        }

        v += 1
      }
    }
  }
}
