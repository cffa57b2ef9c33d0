pub const reps_header = "id,lat,lon,capacity\n"
pub const accounts_header = "id,lat,lon,workload,customer,rep,locked\n"

pub fn team() -> List<Rep> { read_reps("{reps_header}Ann,0,0,1\nBob,0,1,1\n").rows }

pub fn reps_error(rows: Str) -> Text {
  _ = read_reps("{reps_header}{rows}") catch e { return e.message }
  "accepted"
}

pub fn accounts_error(rows: Str) -> Text {
  _ = read_accounts("{accounts_header}{rows}", team()) catch e { return e.message }
  "accepted"
}

test "a spreadsheet's export is read, whatever the order and case of its columns" {
  sheet =
    read_accounts("\u{feff}Workload, LON ,Lat,Id,Lock\r\n 2.5,3,4,\"a, b\",y\r\n,,,,\r\n", team())
  expect sheet.ignored_columns == ["lock"]
  expect sheet.rows == [
    Account {
      id: "a, b",
      customer: none,
      place: Place.at(4.0, 3.0),
      workload: 2.5,
      holder: :nobody,
    },
  ]
}

test "every spelling of a lock is read, in any case" {
  (spellings, holder): (Str, Holder) =
    each(("yes y true 1", :locked(1)), ("no n false 0 ", :held(1)))
  for spelling in spellings.split(' ') {
    rows = "a,0,0,1,,Bob,{spelling}\nb,0,0,1,,Bob, {spelling.upper_ascii()} \n"
    accounts = read_accounts("{accounts_header}{rows}", team()).rows
    expect accounts.map(account => account.holder) == [holder, holder]
  }
}

test "a second column of locks can't hide the first" {
  expect read_accounts("id,lat,lon,workload,Locked,locked\n", team()) fails BadInput {
    message: "line 1: two columns have the same name",
  }
}

test "bad representatives are refused" {
  expect read_reps("id,lat,lon\n") fails BadInput { message: "there's no capacity column" }
  expect reps_error(each("", "Ann,0,0,0")) == "no representative has any capacity"
  expect reps_error("Ann,0,0,1\nANN,0,0,1") == "line 3: ANN is listed twice"
  expect reps_error("Ann,0,0,1e12\nBob,0,0,1")
    == "line 3: the capacities add up to more than a trillion"
}

test "bad places and amounts are refused" {
  expect accounts_error("a,-90,180,1e12,,,") == "accepted"
  expect accounts_error("a,{each("90.1", "NaN", "inf", "")},0,1,,,")
    == "line 2: lat must be a number from -90 to 90"
  expect accounts_error("a,0,-181,1,,,") == "line 2: lon must be a number from -180 to 180"
  expect accounts_error("a,0,0,{each("-1", "0.00001", "2e12", "1e99", "")},,,")
    == "line 2: workload must be a number from 0 to a trillion, with at most 4 decimals"
  expect accounts_error("a,0,0,1e12,,,\nb,0,0,1,,,")
    == "line 3: the workloads add up to more than a trillion"
}

test "bad ids, locks and rows are refused" {
  expect accounts_error(" ,0,0,1,,,") == "line 2: id is blank"
  expect accounts_error("a,0,0,1,,,\na,0,0,1,,,") == "line 3: a is listed twice"
  expect accounts_error("a,0,0,1,,Ann,maybe") == "line 2: locked must be yes, no or blank"
  expect accounts_error("a,0,0,1,,,yes") == "line 2: the account is locked, but has no rep"
  expect accounts_error("a,0,0,1,,Cy,yes")
    == "line 2: the account is locked to Cy, who isn't a representative"
  expect accounts_error("a,0,0").starts_with("line 2: ")
  expect accounts_error(",,\na,0,0,1,Acme, Inc,,")
    == "line 3: a row has a different number of cells than the header"
  expect accounts_error("a,0,0,1,\"Acme,,") == "line 2: a quote isn't closed"
}

test "a blank row is skipped, however many cells it has and wherever it is" {
  blank = each(" ", ",,", ",,,,,,,,")
  expect reps_error("Ann,0,0,1\n{blank}\n") == "accepted"
  expect read_reps("{blank}\n{reps_header}Ann,0,0,1\nBob,0,1,1\n").rows == team()
}

test "unknown columns are ignored even if they have the same name" {
  sheet = read_reps("id,lat,lon,capacity,Notes,notes\nAnn,0,0,1,a,b\nBob,0,1,1,,\n")
  expect sheet.rows == team() and sheet.ignored_columns == ["notes"]
}

// What people leave in a spreadsheet, around the data.
table Heading | text: Str {
  notes       | "notes"
  region      | "region"
  nameless    | ""
}

type Width = Size where it <= 9
type Clutter = blank_row(u8, Width) | column(u8, Heading, Cells)
type Cells = blank | filled

const tidy = "{accounts_header}a,1,2,3,Acme,Bob,yes\nb,4,5,6,,Cy,\n"

// Returns the tidy list with this clutter in it.
fn cluttered(clutter: [Clutter]) -> Text {
  var rows = tidy.lines().map(line => line.split(',').map(value => Text(value)))
  for item in clutter {
    :column(position, heading, cells) = item else continue
    for at, edit row in rows {
      value: Text = if at == 0 {
        heading.text
      } else if at == 1 and cells is :filled {
        "x"
      } else {
        " "
      }

      row.insert(Int(position) % (row.size + 1), value)
    }
  }

  for item in clutter {
    :blank_row(position, width) = item else continue
    rows.insert(Int(position) % (rows.size + 1), List.filled(width, Text(" ")))
  }

  rows.map(row => row.join(",")).join("\n")
}

test "blank rows and unknown columns change nothing that's read" (clutter: List<Clutter>) {
  expect read_accounts(cluttered(clutter), team()).rows == read_accounts(tidy, team()).rows
}

test "every column whose values are dropped is pointed out, and so is every unknown name" (
  clutter: List<Clutter>,
) {
  text = cluttered(clutter)
  rows = text.lines().filter(line => not line.replace(",", "").is_blank())
  (names, values) = (rows[0].split(',').list(), rows[1].split(',').list())
  var expected = Set<Text>()
  for at, name in names {
    if name == "notes" or name == "region" { _ = expected.add(name) }
    if name == "" and values[at] == "x" { _ = expected.add("column {at + 1} (no name)") }
  }

  expect read_accounts(text, team()).ignored_columns.sorted() == expected.keys().sorted()
}
