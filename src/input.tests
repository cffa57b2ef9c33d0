const reps_header = "id,lat,lon,capacity\n"
const accounts_header = "id,lat,lon,workload,customer,rep,locked\n"

fn team() -> List<Rep> { read_reps("{reps_header}Ann,0,0,1\nBob,0,1,1\n").rows }

fn reps_error(rows: Str) -> Text {
  _ = read_reps("{reps_header}{rows}") catch e { return e.message }
  "accepted"
}

fn accounts_error(rows: Str) -> Text {
  _ = read_accounts("{accounts_header}{rows}", team()) catch e { return e.message }
  "accepted"
}

test "a spreadsheet's export is read, whatever the order and case of its columns" {
  sheet =
    read_accounts("\u{feff}Workload, LON ,Lat,Id,Lock\r\n 2.5,3,4,\"a, b\",y\r\n,,,,\r\n", team())
  expect sheet.ignored_columns == ["lock"]
  expect sheet.rows == [
    Account {
      id: "a, b",
      customer: none,
      place: Place.at(4.0, 3.0),
      workload: 2.5,
      holder: :nobody,
    },
  ]
}

test "customers and representatives match in any case" {
  rows = "a,0,0,1,Acme,bob,Yes\nA,0,0,1, ACME ,ANN,no\nb,0,0,1,,Cy,\n"
  accounts = read_accounts("{accounts_header}{rows}", team()).rows
  expect accounts.map(account => account.customer) == ["acme", "acme", none]
  expect accounts.map(account => account.holder) == [:locked(1), :held(0), :departed("Cy")]
}

test "every spelling of a lock is read, in any case" {
  (spellings, holder): (Str, Holder) =
    each(("yes y true 1", :locked(1)), ("no n false 0 ", :held(1)))
  for spelling in spellings.split(' ') {
    rows = "a,0,0,1,,Bob,{spelling}\nb,0,0,1,,Bob, {spelling.upper_ascii()} \n"
    accounts = read_accounts("{accounts_header}{rows}", team()).rows
    expect accounts.map(account => account.holder) == [holder, holder]
  }
}

test "a second column of locks can't hide the first" {
  expect read_accounts("id,lat,lon,workload,Locked,locked\n", team()) fails BadInput {
    message: "line 1: two columns have the same name",
  }
}

test "bad representatives are refused" {
  expect read_reps("id,lat,lon\n") fails BadInput { message: "there's no capacity column" }
  expect reps_error(each("", "Ann,0,0,0")) == "no representative has any capacity"
  expect reps_error("Ann,0,0,1\nANN,0,0,1") == "line 3: ANN is listed twice"
  expect reps_error("Ann,0,0,1e12\nBob,0,0,1")
    == "line 3: the capacities add up to more than a trillion"
}

test "bad places and amounts are refused" {
  expect accounts_error("a,-90,180,1e12,,,") == "accepted"
  expect accounts_error("a,{each("90.1", "NaN", "inf", "")},0,1,,,")
    == "line 2: lat must be a number from -90 to 90"
  expect accounts_error("a,0,-181,1,,,") == "line 2: lon must be a number from -180 to 180"
  expect accounts_error("a,0,0,{each("-1", "0.00001", "2e12", "1e99", "")},,,")
    == "line 2: workload must be a number from 0 to a trillion, with at most 4 decimals"
  expect accounts_error("a,0,0,1e12,,,\nb,0,0,1,,,")
    == "line 3: the workloads add up to more than a trillion"
}

test "bad ids, locks and rows are refused" {
  expect accounts_error(" ,0,0,1,,,") == "line 2: id is blank"
  expect accounts_error("a,0,0,1,,,\na,0,0,1,,,") == "line 3: a is listed twice"
  expect accounts_error("a,0,0,1,,Ann,maybe") == "line 2: locked must be yes, no or blank"
  expect accounts_error("a,0,0,1,,,yes") == "line 2: the account is locked, but has no rep"
  expect accounts_error("a,0,0,1,,Cy,yes")
    == "line 2: the account is locked to Cy, who isn't a representative"
  expect accounts_error("a,0,0").starts_with("line 2: ")
  expect accounts_error(",,\na,0,0,1,Acme, Inc,,")
    == "line 3: a row has a different number of cells than the header"
  expect accounts_error("a,0,0,1,\"Acme,,") == "line 2: a quote isn't closed"
}

test "a blank row is skipped, however many cells it has and wherever it is" {
  blank = each(" ", ",,", ",,,,,,,,")
  expect reps_error("Ann,0,0,1\n{blank}\n") == "accepted"
  expect read_reps("{blank}\n{reps_header}Ann,0,0,1\nBob,0,1,1\n").rows == team()
}

test "unknown columns are ignored even if they have the same name" {
  sheet = read_reps("id,lat,lon,capacity,Notes,notes\nAnn,0,0,1,a,b\nBob,0,1,1,,\n")
  expect sheet.rows == team() and sheet.ignored_columns == ["notes"]
}

// What people leave in a spreadsheet, around the data.
table Heading | text: Str {
  notes       | "notes"
  region      | "region"
  nameless    | ""
}

type Width = Size where it <= 9
type Clutter = blank_row(u8, Width) | column(u8, Heading, Cells)
type Cells = blank | filled

const tidy = "{accounts_header}a,1,2,3,Acme,Bob,yes\nb,4,5,6,,Cy,\n"

// Returns the tidy list with this clutter in it.
fn cluttered(clutter: [Clutter]) -> Text {
  var rows = tidy.lines().map(line => line.split(',').map(value => Text(value)))
  for item in clutter {
    :column(position, heading, cells) = item else continue
    for at, edit row in rows {
      value: Text = if at == 0 {
        heading.text
      } else if at == 1 and cells is :filled {
        "x"
      } else {
        " "
      }

      row.insert(Int(position) % (row.size + 1), value)
    }
  }

  for item in clutter {
    :blank_row(position, width) = item else continue
    rows.insert(Int(position) % (rows.size + 1), List.filled(width, Text(" ")))
  }

  rows.map(row => row.join(",")).join("\n")
}

test "blank rows and unknown columns change nothing that's read" (clutter: List<Clutter>) {
  expect read_accounts(cluttered(clutter), team()).rows == read_accounts(tidy, team()).rows
}

test "every column whose values are dropped is pointed out, and so is every unknown name" (
  clutter: List<Clutter>,
) {
  text = cluttered(clutter)
  rows = text.lines().filter(line => not line.replace(",", "").is_blank())
  (names, values) = (rows[0].split(',').list(), rows[1].split(',').list())
  var expected = Set<Text>()
  for at, name in names {
    if name == "notes" or name == "region" { _ = expected.add(name) }
    if name == "" and values[at] == "x" { _ = expected.add("column {at + 1} (no name)") }
  }

  expect read_accounts(text, team()).ignored_columns.sorted() == expected.keys().sorted()
}

// Every character that Unicode calls white space.
const spaces = "\t\n\u{b}\u{c}\r \u{85}\u{a0}\u{1680}\u{2028}\u{2029}\u{202f}\u{205f}\u{3000}"
  + "\u{2000}\u{2001}\u{2002}\u{2003}\u{2004}\u{2005}\u{2006}\u{2007}\u{2008}\u{2009}\u{200a}"

// The white space that someone typed at each of the two places where a name might be parted.
type Gaps = [List<u8>; 2]

fn typed(gaps: Gaps) -> Text {
  choices = spaces.char_list()
  runs = gaps.map(gap => gap.map(pick => "{choices[Int(pick) % choices.size]}").join(""))
  "Ann{runs[0]}de{runs[1]}Lée"
}

test "names match exactly when they're parted in the same places, by any white space" (
  first: Gaps,
  second: Gaps,
) {
  (one, other) = (typed(first), unicode.upper(typed(second)))
  is_same = first.map(gap => gap.is_empty()) == second.map(gap => gap.is_empty())
  reps = read_reps("{reps_header}\"{one}\",0,0,1\n").rows
  rows = "a,0,0,1,\"{one}\",\"{one}\",\nb,0,0,1,\"{other}\",\"{other}\",\n"
  accounts = read_accounts("{accounts_header}{rows}", reps).rows
  expect (accounts[0].customer == accounts[1].customer) == is_same

  // A representative's name is kept as it was typed.
  expect reps[0].id == one and accounts[0].holder == :held(0)
  expect accounts[1].holder == if is_same { :held(0) } else { :departed(other) }

  outcome = reps_error("\"{one}\",0,0,1\n\"{other}\",0,0,1")
  expect if is_same { outcome.ends_with("{other} is listed twice") } else { outcome == "accepted" }
}

test "account ids match only if their white space is the same too" (first: Gaps, second: Gaps) {
  (one, other) = (typed(first), typed(second))
  outcome = accounts_error("\"{one}\",0,0,1,,,\n\"{other}\",0,0,1,,,")
  expect (outcome == "accepted") == (one != other)
}

// Ways to type a few letters. Two are the same letter exactly if they have the same `plain`.
table Typed          | text: Str  | plain: Str {
  small_i            | "i"        | "i"
  small_dotless      | "ı"        | "i"
  capital_i          | "I"        | "i"
  capital_dotted     | "İ"        | "i"
  capital_and_dot    | "I\u{307}" | "i"
  small_and_dot      | "i\u{307}" | "i"
  acute              | "í"        | "í"
  capital_and_acute  | "I\u{301}" | "í"
  dotless_and_acute  | "ı\u{301}" | "í"
  dotted_and_acute   | "İ\u{301}" | "í"
  dot_below          | "ị"        | "ị"
  dotted_and_below   | "İ\u{323}" | "ị"
  small_o            | "o"        | "o"
  umlaut             | "ö"        | "ö"
  capital_and_umlaut | "O\u{308}" | "ö"
  small_z            | "z"        | "z"
  dotted_z           | "Ż"        | "ż"
  z_and_dot          | "z\u{307}" | "ż"
}

test "names match exactly when they have the same letters, with i, ı, I and İ as one" (
  before: List<Typed>,
  after: List<Typed>,
) {
  set_time_limit(120s)
  (first, second) = (each(Typed.all), each(Typed.all))
  (start, end) =
    (before.map(letter => letter.text).join(""), after.map(letter => letter.text).join(""))
  (one, other) = ("{start}{first.text}{end}", "{start}{second.text}{end}")
  is_same = first.plain == second.plain
  reps = read_reps("{reps_header}{one},0,0,1\n").rows
  accounts =
    read_accounts("{accounts_header}a,0,0,1,{one},,\nb,0,0,1,{other},{other},\n", reps).rows
  expect (accounts[0].customer == accounts[1].customer) == is_same
  expect reps[0].id == one
  expect accounts[1].holder == if is_same { :held(0) } else { :departed(other) }
  expect reps_error("{one},0,0,1\n{other},0,0,1").ends_with("is listed twice") == is_same

  // Account ids still have to match exactly.
  expect (accounts_error("{one},0,0,1,,,\n{other},0,0,1,,,") == "accepted") == (one != other)
}
