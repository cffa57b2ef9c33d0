// Reads the two CSV files, and checks every value as it comes in.
import csv
import unicode
import ./geo { Place }
import ./roster { Account, Amount, Holder, Quantity, Rep }

pub data BadInput { message: Text }

// A misspelled `locked` column would unlock every account, so the user is told what was ignored.
pub data Sheet<T> { rows: List<T>, ignored_columns: List<Text> }

pub fn read_reps(text: Str) -> Sheet<Rep> {
  var names = Set<Text>(), total: Amount = 0
  sheet = read_sheet(text, ["id", "lat", "lon", "capacity"], [], row => {
    rep = Rep { id: read_id(row), base: read_place(row), capacity: read_amount(row, "capacity") }
    if not names.add(match_key(rep.id)) { fail bad_row(row, "{rep.id} is listed twice") }
    total = Amount.of(total + rep.capacity)
      else fail bad_row(row, "the capacities add up to more than a trillion")
    rep
  })

  if total == 0 {
    fail BadInput { message: "no representative has any capacity" }
  }

  sheet
}

pub fn read_accounts(text: Str, reps: [Rep]) -> Sheet<Account> {
  var rep_positions = Map<Text, Size>(), ids = Set<Text>(), total: Amount = 0
  for position, rep in reps { rep_positions[match_key(rep.id)] = position }

  read_sheet(text, ["id", "lat", "lon", "workload"], ["customer", "rep", "locked"], row => {
    customer = cell(row, "customer")
    account = Account {
      id: read_id(row),
      customer: if customer.is_empty() { none } else { match_key(customer) },
      place: read_place(row),
      workload: read_amount(row, "workload"),
      holder: read_holder(row, rep_positions),
    }

    if not ids.add(account.id) { fail bad_row(row, "{account.id} is listed twice") }
    total = Amount.of(total + account.workload)
      else fail bad_row(row, "the workloads add up to more than a trillion")
    account
  })
}

// Customers' and representatives' names match in any case, and any run of white space is one space.
fn match_key(name: Str) -> Text { unicode.words(with_one_i(unicode.name_key(name))).join(" ") }

// Turkish pairs ı with I and i with İ, so all four are one letter. Lower case has already made I an
// i, and İ an i with a dot above it. An accent below the letter comes before that dot.
fn with_one_i(key: Str) -> Text {
  var plain = "", is_on_i = false
  for char in unicode.nfd(key).chars {
    if is_on_i and char == '\u{307}' { continue }
    plain.push_char(if char == 'ı' { 'i' } else { char })
    is_on_i = char is 'i' | 'ı' or (is_on_i and unicode.nfd("\u{307}{char}").ends_with("\u{307}"))
  }

  plain
}

// A row of data, under the header's names.
type Row { line: Size, names: [Text], cells: [Text] }

fn read_sheet<T: Owned>(
  text: Str,
  required: [Str],
  optional: [Str],
  read_row: fn(Row) -> T fails BadInput,
) -> Sheet<T> {
  var reader = csv.reader(text, ','), names = List<Text>(), rows = List<T>()
  if next_row(edit reader) { names = reader.row.map(name => unicode.name_key(name)) }
  for column in required {
    if not names.has(column) { fail BadInput { message: "there's no {column} column" } }
  }

  var ignored_columns = Set<Text>()
  for at, name in names {
    if required.has(name) or optional.has(name) {
      if names[..at].has(name) { fail bad_csv(reader.line, :duplicate_column) }
    } else if not name.is_empty() {
      _ = ignored_columns.add(name)
    }
  }

  while next_row(edit reader) {
    if reader.row.size != names.size { fail bad_csv(reader.line, :wrong_cell_count) }
    rows.push(read_row(Row { line: reader.line, names, cells: reader.row }))

    // Trailing commas make nameless columns too, so only one that holds something is pointed out.
    for at, value in reader.row {
      if names[at].is_empty() and not value.is_blank() {
        _ = ignored_columns.add("column {at + 1} (no name)")
      }
    }
  }

  Sheet { rows, ignored_columns: ignored_columns.keys() }
}

// Moves to the next row that holds anything. Spreadsheets often export rows of only commas.
fn next_row(edit reader: csv.Reader) -> Bool {
  while reader.next() catch e { fail bad_csv(e.line, e.kind) } {
    if reader.row.any(value => not value.is_blank()) { return true }
  }

  false
}

fn bad_csv(line: Size, kind: csv.ErrorKind) -> BadInput {
  BadInput { message: "line {line}: {kind.message()}" }
}

fn bad_row(row: Row, problem: Str) -> BadInput {
  BadInput { message: "line {row.line}: {problem}" }
}

// An optional column that's left out reads as blank.
fn cell(row: Row, column: Str) -> Text {
  unicode.trim(row.cells[row.names.find(column) else return ""])
}

fn read_id(row: Row) -> Text {
  id = cell(row, "id")
  if id.is_empty() { fail bad_row(row, "id is blank") }
  id
}

fn read_place(row: Row) -> Place {
  Place.at(read_degrees(row, "lat", 90.0), read_degrees(row, "lon", 180.0))
}

fn read_degrees(row: Row, column: Str, limit: F64) -> F64 {
  if cell(row, column).to_float() is some(degrees) and degrees.abs() <= limit { return degrees }
  fail bad_row(row, "{column} must be a number from -{limit} to {limit}")
}

fn read_amount(row: Row, column: Str) -> Amount {
  if Quantity.read(cell(row, column)) is some(number) and Amount.of(number) is some(amount) {
    return amount
  }

  fail bad_row(row, "{column} must be a number from 0 to a trillion, with at most 4 decimals")
}

fn read_holder(row: Row, rep_positions: Map<Text, Size>) -> Holder {
  is_locked = match cell(row, "locked").lower_ascii() {
    "yes" | "y" | "true" | "1" => true
    "no" | "n" | "false" | "0" | "" => false
    else => fail bad_row(row, "locked must be yes, no or blank")
  }

  name = cell(row, "rep")
  if name.is_empty() {
    if is_locked { fail bad_row(row, "the account is locked, but has no rep") }
    return :nobody
  }

  if rep_positions.get(match_key(name)) is some(rep) {
    return if is_locked { :locked(rep) } else { :held(rep) }
  }

  if is_locked {
    fail bad_row(row, "the account is locked to {name}, who isn't a representative")
  }

  :departed(name)
}
