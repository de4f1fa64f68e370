// Lines up columns as `unicode.format_table` does, but without making a Text for each cell.
import unicode

// A cell's text runs up to the byte `end`, and takes `width` columns of a terminal.
type Cell { end: Size, width: Size }

// Cells are added from left to right, and a row ends when it has one for each alignment.
pub type Table { is_right: List<Bool>, text: Text, cells: List<Cell> }

pub type Align = left | right

pub fn Table.new(alignments: [Align]) -> Table {
  Table { is_right: alignments.map(align => align is :right), text: "", cells: [] }
}

pub fn Table.is_empty(self) -> Bool { @cells.is_empty() }

// `write` has to add only printable ASCII.
pub inline fn Table.add_ascii(edit self, write: fn(edit Text)) {
  start = @text.size
  write(edit @text)
  @cells.push(Cell { end: @text.size, width: @text.size - start })
}

pub fn Table.add_number(edit self, number: Int) { @add_ascii((edit text) => text.add_int(number)) }

const printable = ascii_set_where(c => c is ' '..='~')

pub fn Table.add(edit self, cell: Str) {
  if cell.bytes.skip(0, printable) == cell.size { return @add_ascii((edit text) => text.add(cell)) }

  // This replaces or drops whatever isn't safe to show.
  safe = unicode.format_table([[cell]], [])
  shown = safe.trim_suffix("\n")
  @text.add(shown)
  @cells.push(Cell { end: @text.size, width: unicode.display_width(shown) })
}

fn add_spaces(edit out: Text, count: Size) {
  for _ in 0..count { out.push(' ') }
}

// Writes each row on an indented line. Empty cells at the end of a row are left out.
pub fn Table.write(self, edit out: Text) {
  var widths = List.filled(@is_right.size, Size(0))
  for row in @cells.chunks(widths.size) {
    for i, cell in row { widths[i] = max(widths[i], cell.width) }
  }

  var start: Size = 0
  for row in @cells.chunks(widths.size) {
    var spaces: Size = 0
    for i, cell in row {
      spaces += 2 + widths[i] - cell.width
      if cell.end == start { continue }
      after = if @is_right[i] { 0 } else { widths[i] - cell.width }
      add_spaces(edit out, spaces - after)
      out.add(@text[start..cell.end])
      (start, spaces) = (cell.end, after)
    }

    out.push('\n')
  }
}
