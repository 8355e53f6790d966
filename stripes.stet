// Deals a capsule's groups out to stripes, and gives each stripe spare groups to repair it with.
//
// With S stripes, group i is in stripe i mod S, so a run of damage is shared among them all. The
// spare groups come first in the capsule. Written out in rows of S groups, its bytes make 3 * S
// *columns*, and each of those is a word of reed_solomon.stet. A damaged group has one byte in each
// of its stripe's three columns, so no column has more to repair than its stripe does.

must not panic

import parallel
import ./packing { bytes_per_group }
import ./reed_solomon { Generator, Position, Spares, max_size }

// How many stripes a capsule has.
pub fn count(groups: Size) -> Size { groups.ceil_div(max_size) }

// Returns the bytes of the spare groups, for as few stripes as will do, and then the contents.
pub fn add_spares(contents: [u8], spares: Spares) -> List<u8> {
  require contents.size % bytes_per_group == 0
  claim result.size == contents.size + 3 * spares * (contents.size / 3).ceil_div(255 - spares)
  claim result[result.size - contents.size..] == contents

  columns = bytes_per_group * (contents.size / bytes_per_group).ceil_div(max_size - spares)
  generator = Generator.new(spares)
  added = parallel.filled_by(columns, at => generator.spares_for(column_of(contents, columns, at)))
  join_columns(added, spares * columns) + contents
}

// Returns a capsule's bytes without the spare groups, or none if it can't have that many.
pub fn contents_of(bytes: [u8], spares: Spares) -> [u8]? {
  bytes.slice(bytes_per_group * spares * count(bytes.size / bytes_per_group), bytes.size)
}

// Returns the bytes that were written, if in each stripe the lost groups, plus 2 for each other one
// that's wrong, are no more than the spares. Otherwise it returns none, or some other bytes.
pub fn repair(bytes: [u8], is_lost: [Bool], spares: Spares) -> List<u8>? {
  require bytes.size == bytes_per_group * is_lost.size

  columns = bytes_per_group * count(is_lost.size)
  attempts = parallel.filled_by(columns, at => repair_column(bytes, is_lost, spares, at))
  var words = List<List<u8>>()
  for at, attempt in attempts {
    invariant words.size == at
    invariant every done in 0..at { words[done].size == height(bytes.size, columns, done) }

    words.push(try attempt)
  }

  join_columns(words, bytes.size)
}

// The same for just the last byte, which takes only one column's work.
pub fn repair_last_byte(bytes: [u8], is_lost: [Bool], spares: Spares) -> u8? {
  require bytes.size == bytes_per_group * is_lost.size

  if bytes.is_empty() { return none }
  column = (bytes.size - 1) % (bytes_per_group * count(is_lost.size))
  word = try repair_column(bytes, is_lost, spares, column)
  word.last()
}

fn repair_column(bytes: [u8], is_lost: [Bool], spares: Spares, column: Size) -> List<u8>? {
  require bytes.size == bytes_per_group * is_lost.size
  require column < bytes_per_group * count(is_lost.size)
  claim if result is some(word) {
    word.size == height(bytes.size, 3 * count(is_lost.size), column)
  }

  stripes = count(is_lost.size)
  var word = column_of(bytes, bytes_per_group * stripes, column), lost = List<Position>()
  for row, is_gone in column_of(is_lost, stripes, column / bytes_per_group) {
    if is_gone { lost.push(row) }
  }

  if reed_solomon.repair(edit word, spares, lost) { word } else { none }
}

// The last row may be short.
fn column_of<T: Plain>(items: [T], columns: Size, column: Size) -> List<T> {
  require column < columns
  claim result.size == height(items.size, columns, column)

  List.filled_by(
    (items.size + columns - 1 - column) / columns,
    row => items[row * columns + column],
  )
}

fn join_columns(columns: [List<u8>], size: Size) -> List<u8> {
  proved require size == 0 or columns.size > 0
  proved require every at in 0..columns.size { columns[at].size == height(size, columns.size, at) }
  claim result.size == size

  List.filled_by(size, at => columns[at % columns.size][at / columns.size])
}

// How many of some items are in a column, once they're written out in rows.
spec fn height(items: Int, columns: Int, column: Int) -> Int {
  if columns > 0 { (items + columns - 1 - column) / columns } else { 0 }
}
