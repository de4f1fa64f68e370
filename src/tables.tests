import random

const cells: List<Text> = [
  "7",
  "cream",
  "a b",
  "crème",
  "豆腐",
  "e\u{301}",
  "👩‍🍳",
  "a\u{200e}b",
  "a \u{200e}",
  "\u{200e} a",
  "\u{200f}",
  "\u{200b}",
  "a\u{202e}",
  "a\tb",
  "",
]

test "a table lines up cells as format_table does" (seed: u32) {
  var rng = random.new(seed)
  alignments =
    List.filled_by(rng.between(2, 6), _ => if rng.chance(0.5) { Align.left } else { Align.right })

  // The report's tables always have something in their second column.
  rows = List.filled_by(rng.below(5), _ => {
    List.filled_by(alignments.size, i => cells[rng.below(if i == 1 { 2 } else { cells.size })])
  })

  var table = Table(alignments), text = ""
  for cell in rows.flatten() { table.add(cell) }
  table.write(edit text)

  plain = unicode.format_table(rows, alignments.map(align => if align is :left {
    unicode.Align.left
  } else {
    unicode.Align.right
  }))

  expect text == plain.lines().map(line => "  {line}\n").join("")
}
