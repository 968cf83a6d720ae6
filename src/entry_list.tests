import random
import unicode
import ./clashes
import ./entries { Height }
import ./samples { Few }

const header = "ring,class,height,number,handler,dog\n"

fn dogs(trial: Trial) -> List<Text> {
  trial.rings.map(ring => "{ring.name}: {ring.runs.map(run => run.dog).join(" ")}")
}

fn problem(bytes: [u8]) -> Text {
  _ = read(bytes) catch e { return "{e.message}" }
  "none"
}

test "entries are grouped by class and height, in the order that each first appears" {
  rows = """
    1,Agility 1,L,1,Anna,Zack
    2,Hopp 1,S,1,Bo,Tuva
    1,Agility 2,L,1,Cia,Rex
    1,Agility 1,S,1,Bo,Tuva
    1,Agility 1,L,2,Dan,Ior
    """
  expect dogs(read(header + rows)) == ["1: Zack Ior Tuva Rex", "2: Tuva"]
}

test "a Swedish export is read, with its semicolons, extra columns and empty rows" {
  text = "\u{feff}Hund;Ras;Förare;Startnummer;Storlek;Klass;Ring\r\nTuva;Pudel;Åsa;7;x-small;Hopp 1;A\r\n;;;;;;\r\n"
  expect read(text).rings[0].runs
    == [Entry { class: "Hopp 1", height: :extra_small, number: "7", handler: "Åsa", dog: "Tuva" }]
}

test "other columns are ignored, even if two have the same heading" {
  text = "Ring;Klass;Storlek;Startnummer;Förare;Klubb;Hund;Klubb\n1;A;S;1;Bo;Lund;Tuva;Ystad"
  expect problem(text) == "none" and dogs(read(text)) == ["1: Tuva"]
}

test "Latin-1 is read, and other old encodings are refused" {
  expect read(concat([header, "1,A,S,1,", [0xc5], "sa,Tuva"])).rings[0].runs[0].handler == "Åsa"
  expect problem(concat([header, "1,A,S,1,", [0x81], "sa,Tuva"])) == "save it as CSV UTF-8"
}

test "a list that's partly UTF-8 and partly Latin-1 is refused" {
  mixed = concat([header, "1,A,S,1,Björn,Tuva\n2,B,S,1,Bj", [0xf6], "rn,Rex"])
  expect problem(mixed) == "it's only partly UTF-8, so some names would be garbled"
}

test "case and spacing don't make a second handler, class or ring" {
  trial = read(header + "Röd,Hopp 1,S,1,Åsa Berg,Tuva\nRÖD,hopp  1,S,2, åsa\u{a0}BERG ,Ior")
  expect dogs(trial) == ["Röd: Tuva Ior"]
  expect trial.rings[0].runs.all(run => run.handler == "Åsa Berg" and run.class == "Hopp 1")
}

test "a missing space or an invisible character doesn't hide a handler's clash" {
  again = each("Anna Berg(Lund)", "Anna Berg (Lund)\u{200b}")
  expect clashes.find(read(header + "1,A,S,1,Anna Berg (Lund),Tuva\n2,B,S,1,{again},Rex")).size == 1
}

test "a hyphen still tells two classes apart" {
  trial = read(header + "1,A1-2,S,1,Anna,Tuva\n1,A12,S,2,Bo,Rex")
  expect trial.rings[0].runs.map(run => run.class) == ["A1-2", "A12"]
}

test "1 and Ring 1 are the same ring" {
  expect dogs(read(header + "1,A,S,1,Anna,Tuva\nRing 1,B,S,1,Bo,Rex")) == ["1: Tuva Rex"]
}

test "a dog can't be entered twice by writing its name in another case" {
  expect problem(header + "1,A,S,1,Bo,Tuva\n1,A,S,2,Bo,TUVA")
    == "line 3: that dog or number is already in the class"
}

test "a dog or a number can't be entered twice, even in another ring" {
  repeated = "line 3: that dog or number is already in the class"
  expect problem(header + "1,A,S,1,Bo,Tuva\n2,A,M,2,Bo,Tuva") == repeated
  expect problem(header + "1,A,S,1,Bo,Tuva\n1,A,S,1,Cia,Rex") == repeated
  expect problem(header + "1,A,S,1,Bo,Tuva\n1,A,M,1,Cia,Tuva\n1,B,S,1,Bo,Tuva") == "none"
}

test "zeros at the start of a number don't make it another number" {
  expect problem(header + "1,A1,L,1,Anna,Pixel\n1,A1,L,01,Bo,Kex")
    == "line 3: that dog or number is already in the class"
}

test "a mistake is reported with its line" {
  expect problem(header + "1,A,XXL,1,Bo,Tuva") == "line 2: the height isn't XS, S, M, L or XL"
  expect problem(header + "1,A,S,1, ,Tuva") == "line 2: the handler is missing"
  expect problem("ring,class,height,number,handler\n1,A,S,1,Bo") == "it has no dog column"
  expect problem(header + "1,A,S").contains("line 2")
  expect problem(header + "1,A,S,1,Berg, Bo,Tuva")
    == "line 2: it doesn't have one cell for each heading"
  expect problem("klass,{header}B,1,A,S,1,Bo,Tuva") == "it has more than one class column"
  expect problem(each(header, "")) == "it has no entries"
}

const header_with_note = "ring,class,height,number,handler,dog,note\n"

fn joined_rows_at(line: Int) -> Text { "line {line}: check the quotes, which join rows" }

test "two stray quotes don't swallow the rows between them, even in a column that isn't used" {
  list = each(
    header + "1,A1,L,1,Anna,\"Pixel\n1,A1,L,2,Bo,Kex\n1,A1,L,3,Cia,Ior\"",
    header_with_note + "1,A1,L,1,Anna,Pixel,\"late\n1,A1,L,2,Bo,Kex,\n1,A1,L,3,Cia,Ior,19\"",
  )

  expect problem(list.replace(",", each(",", ";"))) == joined_rows_at(2)
}

test "a note is refused only if it has both a line break and five of the list's separators" {
  (note, is_read) = each(
    ("late,\nin heat", true),
    ("a,b,c\r\nd,e,f", true),
    ("a,b,c,d,e,f,g", true),
    ("a;b;c;d\ne;f;g", true),
    ("a,b,c\nd,e,f,g", false),
    ("a,b,c\rd,e,f,g", false),
  )

  list = header_with_note + "1,A1,L,1,Anna,Pixel,\"in\nheat\"\n\n1,A1,L,2,Bo,Kex,\"{note}\""
  expect problem(list) == if is_read { "none" } else { joined_rows_at(5) }
  if is_read { expect dogs(read(list)) == ["1: Pixel Kex"] }
}

// Each height as a list may spell it, and each handler in ways that have to match.
const height_names: [(Str, Str)] = [
  ("xs", "X-Small"),
  ("S", "small"),
  ("M", "Medium"),
  ("l", "LARGE"),
  ("XL", "x-large"),
]

const handler_names: [[Str; 3]] = [
  ["Åsa Berg", "ÅSA BERG", " åsa  berg "],
  ["Åsa Berg (Lund)", "åsa berg (lund)", "Åsa\u{a0}Berg (Lund)"],
  ["Asa Berg", "asa berg", "ASA Berg"],
]

data Line { ring: Few, class: Few, height: Height, handler: Few, spelling: Few, has_note: Bool }

test "every row becomes one entry, in its own ring, class and height" (lines: [Line; 12]) {
  var text = "ring,class,height,number,handler,dog,note\n"
  for number, line in lines {
    (short, long) = height_names[Int(line.height)]
    height = if line.spelling == 0 { short } else { long }
    handler = handler_names[line.handler][line.spelling]
    note = if line.has_note { "in season" } else { "" }
    text.add("{line.ring},C{line.class},{height},{number},{handler},Dog{number},{note}\n")
  }

  trial = read(text)
  expect trial.rings.sum(ring => ring.runs.size) == lines.size
  for number, line in lines {
    first = lines.first_where(each => each.handler == line.handler) else panic("this one has")
    handler =
      handler_names[line.handler][first.spelling].replace("\u{a0}", " ").words().list().join(" ")
    entry = Entry {
      class: "C{line.class}",
      height: line.height,
      number: "{number}",
      handler,
      dog: "Dog{number}",
    }

    expect trial.rings.any(ring => ring.name == "{line.ring}" and ring.runs.has(entry))
  }
}

test "two rows in one height are refused just if their numbers have the same value" (
  numbers: [[Few; 3]; 2],
  lengths: [Few; 2],
  is_same_height: Bool,
) {
  [a, b] = [0, 1].map(row => numbers[row][lengths[row]..].map(digit => "{digit}").join("")) else {
    panic("there are two")
  }

  list = header + "1,A,S,{a},Bo,Tuva\n2,A,{if is_same_height { "S" } else { "L" }},{b},Cia,Rex"
  if is_same_height and a.to_int() == b.to_int() {
    expect problem(list) == "line 3: that dog or number is already in the class"
  } else {
    expect read(list).rings.map(ring => ring.runs[0].number) == [a, b]
  }
}

type ColumnPlace = Int where 0 <= it <= 6

test "wherever two stray quotes are, every row is an entry, or the list is refused" (
  first: (Few, ColumnPlace),
  rows_on: Few,
  other_column: ColumnPlace?,
  has_note: Bool,
  are_ditto_marks: Bool,
) {
  var rows: List<List<Text>> = [header_with_note.trim().split(',').map(heading => "{heading}")]
  for number in 1..=4 {
    rows.push(["1", "A", "S", "{number}", "Bo", "Dog{number}", ""])
  }

  if not has_note {
    for edit row in rows { _ = row.pop() }
  }

  column = first.1 % rows[0].size
  edit opening = rows[first.0][column]
  opening = if are_ditto_marks { "\"" } else { "\"{opening}" }
  last_column = (other_column else column) % rows[0].size
  edit closing = rows[first.0 + rows_on][last_column]
  closing = if are_ditto_marks { "\"" } else { "{closing}\"" }

  separator = each(",", ";", "\t", "|")
  list = rows.map(row => row.join(separator)).join(each("\n", "\r\n"))
  if rows_on > 0 and last_column == column {
    expect problem(list) == joined_rows_at(first.0 + 1)
  } else if problem(list) == "none" {
    expect read(list).rings.sum(ring => ring.runs.size) == 4
  }
}

// Writes the name as someone else might: in any case, with any spaces and invisible characters, and
// with an accent as a character of its own.
fn respelled(name: Str, edit rng: random.Rng) -> Text {
  fillers: [Str] = ["", "", "", " ", "\u{a0}", "\u{ad}", "\u{200b}", "\u{200e}", "\u{feff}"]
  var written = ""
  for char in name.replace(" ", "").chars {
    letter = if rng.below(2) == 0 { unicode.upper("{char}") } else { unicode.lower("{char}") }
    written.add(if rng.below(2) == 0 { unicode.nfd(letter) } else { letter })
    written.add(fillers[rng.below(fillers.size)])
  }

  written
}

test "rows share a ring, a class, a handler or a dog just when it's the same, however it's written" (
  rows: [[Few; 4]; 2],
  seed: u64,
) {
  var rng = random.new(seed), text = "number,height,ring,class,handler,dog"
  for number, row in rows {
    names = [
      ["", "Ring "][rng.below(2)] + ["1", "11", "Röd"][row[0]],
      ["Hopp 1", "Hopp 1 B", "Hopp 2"][row[1]],
      handler_names[row[2]][0],
      ["Lilla My", "Lilla Mö", "Lilla Mo"][row[3]],
    ]
    text.add("\n{number},S,{names.map(name => respelled(name, edit rng)).join(",")}")
  }

  if rows[0][1..] == rows[1][1..] {
    expect problem(text) == "line 3: that dog or number is already in the class"
    return
  }

  trial = read(text)
  [a, b] = trial.rings.flat_map(ring => ring.runs) else panic("there are two rows")
  expect [trial.rings.size == 1, a.class == b.class, a.handler == b.handler]
    == [rows[0][0] == rows[1][0], rows[0][1] == rows[1][1], rows[0][2] == rows[1][2]]
}

// Hyphens, dashes, full stops and apostrophes, as keyboards and word processors write them.
const ignored_in_handlers = "-‐‑‒–—―−－.．'’‘ʼ＇´`"
const other_signs = ",/&()_+:\"2x"

test "a sign in a name makes it another name, unless it's one that handlers' names ignore" (
  place: u8,
  seed: u64,
) {
  var rng = random.new(seed)
  names: [Str] = ["Röd", "Hopp 1", "Åsa Berg", "Lilla My"]
  for sign in (ignored_in_handlers + other_signs).chars {
    cells = names.map(name => {
      var letters = name.char_list().map(char => respelled("{char}", edit rng))
      letters.insert(place % (letters.size + 1), "{sign}")
      "\"{letters.join("").replace("\"", "\"\"")}\""
    })

    first = "number,height,ring,class,handler,dog\n1,S,{names.join(",")}"
    trial = read("{first}\n2,S,{cells.join(",")}")
    [a, b] = trial.rings.flat_map(ring => ring.runs) else panic("there are two rows")
    expect (b.handler == "Åsa Berg") == ignored_in_handlers.contains("{sign}")
    expect trial.rings.size == 2 and a.class != b.class and a.dog != b.dog
  }
}

// Latin-1 has all of these letters, and two of the names end as a UTF-8 character could.
const accented_names: [Str] = [
  "Åsa",
  "Björn",
  "Linnéa",
  "Søren",
  "Müller",
  "ÅSA I MALMÖ\u{a0}",
  "«RENÉ»",
]

test "no name is garbled, and a list in one encoding is read" (rows: [(u8, Bool); 3]) {
  var bytes = concat([header]), names = List<Text>()
  for number, (choice, is_latin1) in rows {
    name = accented_names[choice % accented_names.size]
    row = "1,A,S,{number},{name},Dog{number}\n"
    bytes.append(if is_latin1 { row.char_list().map(char => u8(Int(char))) } else { concat([row]) })
    names.push(unicode.trim(name))
  }

  trial = read(bytes) catch _ {
    expect rows.any(row => row.1 != rows[0].1)
    return
  }

  expect trial.rings[0].runs.map(run => run.handler) == names
}

type OtherHeading = Int where 0 <= it <= 4

test "other columns change nothing, wherever they are" (others: [(u8, OtherHeading); 4]) {
  var columns: List<(Text, Text)> = [
    ("ring", "1"),
    ("class", "A"),
    ("height", "S"),
    ("number", "7"),
    ("handler", "Bo"),
    ("dog", "Tuva"),
  ]

  for (place, heading) in others {
    columns.insert(
      place % (columns.size + 1),
      (["", "Klubb", "KLUBB", "ID", "Hundras"][heading], "x"),
    )
  }

  text = "{columns.map(column => column.0).join(",")}\n{columns.map(column => column.1).join(",")}"
  expect problem(text) == "none" and read(text) == read(header + "1,A,S,7,Bo,Tuva")
}

test "any bytes are read or refused" (bytes: List<u8>) { _ = problem(concat([header, bytes])) }
