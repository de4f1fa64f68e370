// What makes a plan right, from its rows, cores and entries.
part of plans

pub spec fn in_rows<T: Lane>(is_common: [Bool], terms: [Term<T>]) -> [Term<T>] {
  terms.filter(term => is_in_rows(is_common, term))
}

// How many of the dinners before `end` have a row.
spec fn rows_before(row_of: [u32], end: Int) -> Int {
  claim result >= 0

  if end <= 0 { return 0 }
  rows_before(row_of, end - 1) + if end <= row_of.size and row_of[end - 1] != 0 { 1 } else { 0 }
}

spec fn are_numbered(row_of: [u32]) -> Bool {
  every dinner, row in row_of { row == 0 or row == rows_before(row_of, dinner) + 1 }
}

pub spec fn row_terms<T: Lane>(kept: [Term<T>], ends: [u32], row: Int) -> [Term<T>] {
  (start, end) = (ends.get(row - 1) else 0, ends.get(row) else 0)
  if start <= end <= kept.size { kept[start..end] } else { [] }
}

// Row 0 is empty, and any other has its dinner's terms that aren't common.
spec fn are_rows<T: Lane>(
  terms: Terms<T>,
  is_common: [Bool],
  row_of: [u32],
  kept: [Term<T>],
  ends: [u32],
) -> Bool {
  ends.first() == 0 and (every end in ends { end <= kept.size }) and every dinner, row in row_of {
    row == 0
      or row < ends.size
        and row_terms(kept, ends, row) == in_rows(is_common, terms.exact_terms(dinner))
  }
}

pub spec fn Rows.are_right<T: Lane>(
  self,
  terms: Terms<T>,
  is_common: [Bool],
  row_of: [u32],
) -> Bool {
  are_rows(terms, is_common, row_of, @terms, @ends)
}

pub spec fn rows_of(row_of: [u32], dinners: [Dinner]) -> [u32] {
  opaque

  claim result.size == dinners.size
    and every i, dinner in dinners { result[i] == (row_of.get(dinner) else 0) }

  dinners.map(dinner => row_of.get(dinner) else 0)
}

spec fn Planner.emitted<T: Lane>(self) -> [Term<T>] { @terms[..min(@size, @terms.size)] }

spec fn Part.is_empty<T: Lane>(self) -> Bool {
  @groups.is_empty() and @entries.is_empty() and @more_rows.is_empty()
}

pub spec fn Part.menus<T: Lane>(self) -> [u32] {
  opaque

  claim result.size == @entries.size and every at, entry in @entries { result[at] == entry.menu }

  @entries.map(entry => entry.menu)
}

spec fn Part.extends<T: Lane>(self, was: Part<T>) -> Bool {
  @groups == was.groups
    and was.entries.is_prefix_of(@entries)
    and was.more_rows.is_prefix_of(@more_rows)
}

// The entry at `at` has its extras' rows, and terms that make up the rest of what they cost.
pub spec fn Part.has_entry<T: Lane>(
  self,
  terms: Terms<T>,
  row_of: [u32],
  seconds: Batch,
  usages: [Usage<T>],
  core_fixed: Int,
  emitted: [Term<T>],
  at: Int,
) -> Bool {
  opaque
  if not (0 <= at < @entries.size) { return false }
  entry = @entries[at]
  extras = seconds.exact_extras(entry.menu)
  rows = rows_of(row_of, extras)
  (start, more) = (at * seconds.more_extras(), seconds.more_extras())
  extras.size == seconds.extra_count
    and entry.row == (rows.first() else 0)
    and 0 <= start
    and start + more <= @more_rows.size
    and @more_rows[start..start + more] == rows[min(rows.size, 1)..]
    and entry.first_term <= entry.end_term <= emitted.size
    and scores_extras(
      terms,
      usages,
      emitted[entry.first_term..entry.end_term],
      extras,
      entry.fixed - core_fixed,
    )
}

pub spec fn Part.has_group<T: Lane>(
  self,
  terms: Terms<T>,
  is_common: [Bool],
  row_of: [u32],
  seconds: Batch,
  emitted: [Term<T>],
  group: Group<T>,
) -> Bool {
  opaque
  commons(group.usages) == is_common
    and is_core(terms, group.usages, group.core, group.dinners)
    and scores_core(terms, group.core, group.dinners, group.fixed)
    and group.first_entry <= group.end_entry <= @entries.size
    and every at in group.first_entry..group.end_entry {
      seconds.exact_core(@entries[at].menu) == group.dinners
        and @has_entry(terms, row_of, seconds, group.usages, group.fixed, emitted, at)
    }
}

// Each group is right, and each entry is in one. `emitted` stands for the part's terms.
pub spec fn Part.is_right<T: Lane>(
  self,
  terms: Terms<T>,
  is_common: [Bool],
  row_of: [u32],
  seconds: Batch,
  emitted: [Term<T>],
) -> Bool {
  @more_rows.size == @entries.size * seconds.more_extras()
    and (every group in @groups {
      @has_group(terms, is_common, row_of, seconds, emitted, group)
    })
    and every at in 0..@entries.size {
      @groups.any(group => group.first_entry <= at < group.end_entry)
    }
}

pub spec fn Plan.is_right<T: Lane>(self, terms: Terms<T>, seconds: Batch) -> Bool {
  @more_rows == seconds.more_extras()
    and @rows.are_right(terms, @is_common, @row_of)
    and (every dinner in seconds.extras { dinner < @row_of.size and @row_of[dinner] != 0 })
    and every part in @parts {
      part.is_right(terms, @is_common, @row_of, seconds, part.terms)
    }
}

pub spec fn Plan.has_menu<T: Lane>(self, menu: Int) -> Bool {
  @parts.any(part => part.menus().any(each => each == menu))
}

proof fn Part.keeps_entries<T: Lane>(
  self,
  now: Part<T>,
  terms: Terms<T>,
  row_of: [u32],
  seconds: Batch,
  usages: [Usage<T>],
  core_fixed: Int,
  emitted: [Term<T>],
  now_emitted: [Term<T>],
) {
  require @entries.is_prefix_of(now.entries),
    @more_rows.is_prefix_of(now.more_rows),
    emitted.is_prefix_of(now_emitted)
  claim every at in 0..@entries.size {
    if @has_entry(terms, row_of, seconds, usages, core_fixed, emitted, at) {
      now.has_entry(terms, row_of, seconds, usages, core_fixed, now_emitted, at)
    }
  }
}

proof fn Part.stays_right<T: Lane>(
  self,
  now: Part<T>,
  terms: Terms<T>,
  is_common: [Bool],
  row_of: [u32],
  seconds: Batch,
  emitted: [Term<T>],
  now_emitted: [Term<T>],
) {
  require @entries.is_prefix_of(now.entries),
    @more_rows.is_prefix_of(now.more_rows),
    emitted.is_prefix_of(now_emitted)
  require @is_right(terms, is_common, row_of, seconds, emitted)
  claim every group in @groups {
    now.has_group(terms, is_common, row_of, seconds, now_emitted, group)
  }
}

// `filled` has the new group's entries, and `now` has the group too.
proof fn Part.group_is_added<T: Lane>(
  self,
  filled: Part<T>,
  now: Part<T>,
  terms: Terms<T>,
  row_of: [u32],
  seconds: Batch,
  emitted: [Term<T>],
  now_emitted: [Term<T>],
) {
  require filled.extends(self),
    emitted.is_prefix_of(now_emitted),
    now.entries == filled.entries,
    now.more_rows == filled.more_rows
  require now.groups.size == @groups.size + 1, now.groups == @groups + [now.groups[@groups.size]]

  spec group = now.groups[@groups.size]

  require @is_right(terms, commons(group.usages), row_of, seconds, emitted)
  require now.more_rows.size == now.entries.size * seconds.more_extras()
  require group.first_entry == @entries.size, group.end_entry == now.entries.size
  require is_core(terms, group.usages, group.core, group.dinners),
    scores_core(terms, group.core, group.dinners, group.fixed)
  require every at in group.first_entry..group.end_entry {
    seconds.exact_core(now.entries[at].menu) == group.dinners
      and filled.has_entry(terms, row_of, seconds, group.usages, group.fixed, now_emitted, at)
  }

  claim now.is_right(terms, commons(group.usages), row_of, seconds, now_emitted)
}
