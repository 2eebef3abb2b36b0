// Reads CSV as people and spreadsheets write it.
import csv
import unicode

// A table in strict CSV, whose first row has been read. Its headings are in lower case.
pub type Sheet { text: Text, separator: csv.Separator, pub readonly headings: List<Text> }

const separators: List<csv.Separator> = [',', ';', '\t', '|']
const bytes_sampled = 1 << 16  // This saves repairing a large table once for each separator.

// The separator is the one that finds these columns. The other rows may hold any text, so they
// have no say.
pub fn Sheet.of(text: Str, columns: [Text]) -> Sheet {
  separator = separators.max_by(candidate => columns_found(text, candidate, columns))
    else panic("there are separators")

  strict = repaired(text, separator)
  var reader = csv.reader(strict, separator)
  headings = read_headings(edit reader)
  if columns.any(name => headings.count(heading => heading == name) > 1) {
    fail csv.ParseError { line: reader.line, kind: :duplicate_column }
  }

  Sheet { text: strict, separator, headings }
}

fn columns_found(text: Str, separator: csv.Separator, columns: [Text]) -> Int {
  sample = repaired(text.first_bytes(bytes_sampled), separator)
  var reader = csv.reader(sample, separator)
  headings = read_headings(edit reader) catch _ { return 0 }
  columns.count(name => headings.has(name))
}

// Drops the spaces around quoted cells. It's much quicker to look for a quote first.
fn repaired(text: Str, separator: csv.Separator) -> Text {
  if not text.has('"') { return text }
  csv.repair(text, separator, csv.Leniency { trim_around_quotes: true })
}

fn read_headings(edit reader: csv.Reader) -> List<Text> {
  if not next_row(edit reader) { return [] }
  reader.row.map(cell => unicode.trim(cell).lower_ascii())
}

// Skips rows that are blank, as spreadsheets write them. Returns false at the end.
fn next_row(edit reader: csv.Reader) -> Bool {
  while reader.next() {
    if not reader.row.all(cell => cell.is_blank()) { return true }
  }

  false
}

// Passes on each later row's line number and cells, of which there's one for each heading.
pub fn Sheet.each_row<E>(self, visit: fn(Size, [Text]) fails E) {
  var reader = csv.reader(@text, @separator)
  _ = read_headings(edit reader)
  while next_row(edit reader) {
    if reader.row.size != @headings.size {
      fail csv.ParseError { line: reader.line, kind: :wrong_cell_count }
    }

    visit(reader.line, reader.row)
  }
}
