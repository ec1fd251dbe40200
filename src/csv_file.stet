// Reads the rows of a CSV file by its headings. What the columns mean is up to the caller.
import csv
import parallel
import unicode
import csv/split

pub data BadInput { message: Text }

// A file's name, and the columns to read from it. It may have them in any order, among others.
pub data Layout<n> { file: Str, columns: [Column; n] }

pub data Column {
  heading: Str,
  is_optional: Bool = false,    // If the file lacks it, its cells are blank.
  ignores_marks: Bool = false,  // Invisible marks in it don't keep a row from being blank.
}

// Passes on each row's cells in the order of the layout, with its line, and adds the file and the
// line to any complaint.
pub fn each_row<n>(layout: Layout<n>, text: Str, handle: fn([Str; n], Size) fails BadInput) {
  var rows = rows_of(text)
  header = read_header(layout, edit rows)
  while header.next_row(edit rows) catch e { fail not_csv(layout.file, e) } {
    handle(header.cells_of(rows.row), rows.line) catch e {
      fail at_line(layout.file, rows.line, e.message)
    }
  }
}

// Converts the rows that `each_row` would pass on, and has the same complaints. It reads about
// `batch_size` bytes at a time on several cores, and returns the results in batches.
pub fn map_rows<n, T: Owned>(
  layout: Layout<n>,
  text: Str,
  batch_size: Size,
  convert: pure fn([Str; n]) -> T fails BadInput,
) -> List<List<T>> {
  require batch_size > 0

  // A batch doesn't know its line numbers, so if one fails, the file is read again as a whole.
  map_batches(layout, text, batch_size, convert) catch _ {
    var results = List<T>()
    each_row(layout, text, (cells, _) => results.push(convert(cells)))
    [results]
  }
}

// The quick attempt. It may fail on a good file, and its complaints aren't fit to print.
pub fn map_batches<n, T: Owned>(
  layout: Layout<n>,
  text: Str,
  size: Size,
  convert: pure fn([Str; n]) -> T fails BadInput,
) -> List<List<T>> {
  require size > 0

  var whole = rows_of(text)
  header = read_header(layout, edit whole)

  // A batch begins with the line break before it, so that a byte-order mark there isn't dropped.
  starts = [Size(0)][..] + split.split_offsets(text.bytes, size).map(offset => Size(offset - 1))
  parallel.filled_by(starts.size, at => {
    end = if at + 1 < starts.size { starts[at + 1] + 1 } else { text.size }
    batch = text.slice(starts[at], end) else panic("it's cut at line breaks")
    var rows = rows_of(batch), results = List<T>()
    if at == 0 and read_headings(edit rows).is_empty() {
      fail BadInput { message: "the headings aren't in the first batch" }
    }

    results.reserve(likely_rows(batch))
    while header.next_row(edit rows) { results.push(convert(header.cells_of(rows.row))) }
    results
  })
}

// How many rows to make room for. A row takes at least three bytes, so blank lines count for less.
pub fn likely_rows(text: Str) -> Size { min(text.bytes.count(byte => byte == '\n'), text.size / 3) }

// A cell that ran over several lines could swallow whole rows. So the reader only gets the text up
// to the first line break within quotes, and fails at that row with :unclosed_quote.
fn rows_of(text: Str) -> csv.Reader {
  csv.reader(text.first_bytes(find_quoted_break(text.bytes) else text.size), ',')
}

fn find_quoted_break(bytes: [u8]) -> Size? {
  var is_quoted = false
  for at in (try bytes.find('"'))..bytes.size {
    if bytes[at] == '"' { is_quoted = not is_quoted }
    if is_quoted and bytes[at] is '\n' | '\r' { return at }
  }

  none
}

// Where one file has its layout's columns.
type Header<n> {
  positions: [Size?; n],      // By column of the layout.
  ignores_marks: List<Bool>,  // By position in a row.
}

fn read_header<n>(layout: Layout<n>, edit rows: csv.Reader) -> Header<n> {
  headings = read_headings(edit rows) catch e { fail not_csv(layout.file, e) }
  Header {
    positions: find_columns(layout, headings),
    ignores_marks: headings.map(heading => {
      layout.columns.any(column => column.ignores_marks and is_heading_of(column, heading))
    }),
  }
}

// `csv.named_reader` won't do, since it takes a blank row for the headings or for a short row, and
// refuses a repeated heading even on a column that we don't read.
fn read_headings(edit rows: csv.Reader) -> List<Text> {
  while rows.next() {
    headings = rows.row.map(cell => without_marks(cell))
    if not headings.all(heading => heading.is_blank()) { return headings }
  }

  []
}

// Every column but an optional one has to be there, and none twice, so that a misspelled or
// repeated heading can't hide a need.
fn find_columns<n>(layout: Layout<n>, headings: [Text]) -> [Size?; n] {
  // Each column is read from the only place that has its heading.
  claim if succeeds {
    every at, column in layout.columns {
      (if result[at] is some(found) { found < headings.size } else { column.is_optional })
        and every position, heading in headings {
          is_heading_of(column, heading) == (result[at] == position)
        }
    }
  }

  var positions: [Size?; n] = [none; n]
  for at, column in layout.columns {
    position = headings.find_where(heading => is_heading_of(column, heading)) else {
      if column.is_optional { continue }
      fail BadInput { message: "{layout.file}: there's no column called \"{column.heading}\"" }
    }

    if headings[position + 1..].any(heading => is_heading_of(column, heading)) {
      fail BadInput { message: "{layout.file}: two columns are called \"{column.heading}\"" }
    }

    positions[at] = position
  }

  positions
}

fn is_heading_of(column: Column, heading: Str) -> Bool {
  unicode.trim(heading).equals_no_case_ascii(column.heading)
}

inline fn Header.width(self) -> Size { @ignores_marks.size }

// Goes on to the next row that isn't blank, and returns false if there's none.
inline fn Header.next_row(self, edit rows: csv.Reader) -> Bool {
  while rows.next() {
    if @is_blank(rows.row) { continue }
    if rows.row.size != @width() {
      fail csv.ParseError { line: rows.line, kind: :wrong_cell_count }
    }

    return true
  }

  false
}

inline fn Header.is_blank(self, row: [Text]) -> Bool {
  for at, cell in row {
    if cell.is_blank() { continue }
    if @ignores_marks.get(at) != true or not without_marks(cell).is_blank() { return false }
  }

  true
}

// Returns the row's cells in the order of the layout, trimmed.
inline fn Header.cells_of(self, row: [Text]) -> [Str; n] {
  var cells: [Str; n] = [""; n]
  for at, found in @positions {
    if found is some(position) { cells[at] = unicode.trim(row[position]) }
  }

  cells
}

// Copying and pasting can leave these in a heading or a label, where nobody can see them.
const invisible_marks: [Str; 5] = ["\u{200b}", "\u{200e}", "\u{200f}", "\u{61c}", "\u{feff}"]

pub fn without_marks(cell: Str) -> Text {
  var text = Text(cell)
  if cell.is_ascii() { return text }
  for mark in invisible_marks { text = text.replace(mark, "") }
  text
}

fn not_csv(file: Str, error: csv.ParseError) -> BadInput {
  if error.kind is not :unclosed_quote {
    return at_line(file, error.line, error.kind.message().text())
  }

  problem = "a quote isn't closed on this line, and no cell may run over more than one line"
  at_line(file, error.line, "{problem}, so look for a stray quotation mark")
}

pub fn at_line(file: Str, line: Int, problem: Str) -> BadInput {
  BadInput { message: "{file}: line {line}: {problem}" }
}
