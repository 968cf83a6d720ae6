// Reads the entry list, as a spreadsheet exports it.
import csv
import unicode
import ./entries { Entry }
import ./names { handler_key, key_of, read_height }
import ./trials { Trial }

pub data Invalid { message: LogLine }

// A column can be headed by its name here, or in Swedish.
table Column | swedish: Str {
  ring       | "ring"
  class      | "klass"
  height     | "storlek"
  number     | "startnummer"
  handler    | "förare"
  dog        | "hund"
}

const separators_in_a_row = 5

// The first spelling of each name, by its key. If "anna berg" and "Anna Berg" were two handlers,
// their clash would be missed.
type Spellings { first: Map<Text, Text> = Map() }

fn Spellings.settle(edit self, name: Str) -> Text { @settle_by(key_of(name), name) }

fn Spellings.settle_by(edit self, key: Str, name: Str) -> Text { @first.get_or_insert(key, name) }

pub fn read(bytes: [u8]) -> Trial {
  trial = read_rows(decode(bytes)) catch csv.ParseError(e) { fail Invalid { message: "{e}" } }
  if trial.rings.is_empty() { fail Invalid { message: "it has no entries" } }
  trial
}

// Excel on Windows writes å, ä and ö as Latin-1 does. The bytes that Latin-1 has no letters for
// differ from one computer to another, so they aren't guessed at.
fn decode(bytes: [u8]) -> Text {
  if bytes.utf8() is some(text) { return text }
  if bytes.any(byte => byte is 0 | 0x80..=0x9f) { fail Invalid { message: "save it as CSV UTF-8" } }
  if any at in 1..bytes.size { is_utf8_of_latin1(bytes[at - 1], bytes[at]) } {
    fail Invalid { message: "it's only partly UTF-8, so some names would be garbled" }
  }

  Text.from_latin1(bytes)
}

// UTF-8 writes each of Latin-1's accented letters with two bytes. Read as Latin-1, ö would be Ã¶.
fn is_utf8_of_latin1(first: u8, second: u8) -> Bool {
  first is 0xc2 | 0xc3 and second is 0x80..=0xbf
}

fn read_rows(text: Str) -> Trial {
  separator = csv.guess_separator(text)

  // A named reader would refuse any heading that's repeated, even over columns that aren't used.
  var reader = csv.reader(text, separator)
  if not next_row(edit reader, separator) { return Trial.new() }
  columns = reader.row.map(column_headed)
  if Column.all.first_where(column => columns.count(each => each == column) > 1) is some(column) {
    fail Invalid { message: "it has more than one {column.name} column" }
  }

  var trial = Trial.new(), rings = Spellings {}, classes = Spellings {}
  var handlers = Spellings {}, dogs_by_handler = Map<Text, Spellings>()
  while next_row(edit reader, separator) {
    if reader.row.all(value => value.is_blank()) { continue }
    if reader.row.size != columns.size {
      fail Invalid { message: "line {reader.line}: it doesn't have one cell for each heading" }
    }

    written = cell(reader, columns, :handler)
    handler = handlers.settle_by(handler_key(written), written)
    entry = Entry {
      class: classes.settle(cell(reader, columns, :class)),
      height: read_height(cell(reader, columns, :height))
        else fail Invalid { message: "line {reader.line}: the height isn't XS, S, M, L or XL" },
      number: cell(reader, columns, :number),
      handler,
      dog: dogs_by_handler.get_or_insert(handler, Spellings {}).settle(cell(reader, columns, :dog)),
    }

    // "1" and "Ring 1" are shown alike, so they're one ring.
    ring = cell(reader, columns, :ring)
    trial.enter(rings.settle_by(key_of(ring).trim_prefix("ring"), ring), entry) catch _ {
      fail Invalid { message: "line {reader.line}: that dog or number is already in the class" }
    }
  }

  trial
}

// Two stray quotes make one cell of the rows between them. A row has at least five separators, and
// a note of several lines seldom has that many.
fn next_row(edit reader: csv.Reader, separator: csv.Separator) -> Bool {
  if not reader.next() { return false }
  for value in reader.row {
    has_line_break = value.has('\n') or value.has('\r')
    if has_line_break and value.bytes.count(byte => byte == separator) >= separators_in_a_row {
      fail Invalid { message: "line {reader.line}: check the quotes, which join rows" }
    }
  }

  true
}

fn column_headed(heading: Str) -> Column? {
  key = unicode.name_key(heading)
  Column.all.first_where(column => column.name == key or column.swedish == key)
}

// Returns the cell with single spaces between its words.
fn cell(reader: csv.Reader, columns: [Column?], column: Column) -> Text {
  place = columns.find(column) else fail Invalid { message: "it has no {column.name} column" }
  names.tidied(reader.row[place])
    else fail Invalid { message: "line {reader.line}: the {column.name} is missing" }
}
