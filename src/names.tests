// Tests which customers' and representatives' names match: in any case, with any white space, and
// with any Turkish i.
import unicode
import server/scenarios { CommandResult, run_command }
import ./input {
  accounts_error, accounts_header, read_accounts, read_reps, reps_error, reps_header, team,
}
import ./main { header, refusal, with_files }

// Every character that Unicode calls white space.
const spaces = "\t\n\u{b}\u{c}\r \u{85}\u{a0}\u{1680}\u{2028}\u{2029}\u{202f}\u{205f}\u{3000}"
  + "\u{2000}\u{2001}\u{2002}\u{2003}\u{2004}\u{2005}\u{2006}\u{2007}\u{2008}\u{2009}\u{200a}"

// Ways to type a few letters. Two are the same letter exactly if they have the same `plain`.
table Typed          | text: Str  | plain: Str {
  small_i            | "i"        | "i"
  small_dotless      | "ı"        | "i"
  capital_i          | "I"        | "i"
  capital_dotted     | "İ"        | "i"
  capital_and_dot    | "I\u{307}" | "i"
  small_and_dot      | "i\u{307}" | "i"
  acute              | "í"        | "í"
  capital_and_acute  | "I\u{301}" | "í"
  dotless_and_acute  | "ı\u{301}" | "í"
  dotted_and_acute   | "İ\u{301}" | "í"
  dot_below          | "ị"        | "ị"
  dotted_and_below   | "İ\u{323}" | "ị"
  small_o            | "o"        | "o"
  umlaut             | "ö"        | "ö"
  capital_and_umlaut | "O\u{308}" | "ö"
  small_z            | "z"        | "z"
  dotted_z           | "Ż"        | "ż"
  z_and_dot          | "z\u{307}" | "ż"
}

test "customers and representatives match in any case" {
  rows = "a,0,0,1,Acme,bob,Yes\nA,0,0,1, ACME ,ANN,no\nb,0,0,1,,Cy,\n"
  accounts = read_accounts("{accounts_header}{rows}", team()).rows
  expect accounts.map(account => account.customer) == ["acme", "acme", none]
  expect accounts.map(account => account.holder) == [:locked(1), :held(0), :departed("Cy")]
}

// White space.

test "branches stay together, whatever spaces are inside their customer's name" with scenarios {
  acme = "a,0,0.1,10,Acme Corp,Ann,\nb,0,0.2,10,Acme\u{a0}Corp,Ann,\nc,0,0.7,10,acme  corp,Bob,\n"
  others = "d,0,0.3,10,,Ann,\ne,0,0.8,10,AcmeCorp,Bob,\nf,0,0.9,10,,Bob,\n"
  with_files(
    "{header}{acme}{others}",
    () => {
      expect run_command("accounts reps") == CommandResult {
        stdout: """
          Balanced: every workload is within 5% of its share.
          6 accounts (0 locked), 2 representatives.

          Territories
          Rep  Accounts  Capacity  Workload  Off share  Handicap km  Travel km
          Ann         3        30        30       0.0%          0.0      111.2
          Bob         3        30        30       0.0%        -37.2      111.2

          Ann: a, b, c
          Bob: d, e, f

          Travel
                   Accounts  Total km  Average km, by workload
          Today           6     133.4                     22.2
          Planned         6     222.4                     37.1

          Accounts that change hands: 2
          Account  From  To   Workload
          c        Bob   Ann        10
          d        Ann   Bob        10

          Imbalance that remains: none

          """,
      }
    },
    reps: "id,lat,lon,capacity\nAnn,0,0,30\nBob,0,1,30\n",
  )
}

test "a representative keeps her accounts, whatever spaces are inside her name" with scenarios {
  rows = "a,0,0.05,10,,Ann  Lee,yes\nb,0,0.1,10,,ann\u{a0}lee,\n"
    + "c,0,0.85,10,,Bob,\nd,0,0.9,10,,Bob,\n"
  with_files(
    "{header}{rows}",
    () => {
      expect run_command("accounts reps") == CommandResult {
        stdout: """
          Balanced: every workload is within 5% of its share.
          4 accounts (1 locked), 2 representatives.

          Territories
          Rep      Accounts  Capacity  Workload  Off share  Handicap km  Travel km
          Ann Lee         2        20        20       0.0%          0.0       16.7
          Bob             2        20        20       0.0%         -9.5       27.8

          Ann Lee: a, b
          Bob: c, d

          Travel
                   Accounts  Total km  Average km, by workload
          Today           4      44.5                     11.1
          Planned         4      44.5                     11.1

          Accounts that change hands: 0

          Imbalance that remains: none

          """,
      }
    },
    reps: "id,lat,lon,capacity\nAnn Lee,0,0,20\nBob,0,1,20\n",
  )
}

test "two representatives whose names differ only in spaces are refused" with scenarios {
  rows = "a,0,0.05,10,,Ann Lee,yes\nb,0,0.1,10,,Ann Lee,\nc,0,0.85,10,,Bob,\nd,0,0.9,10,,Bob,\n"
  with_files(
    "{header}{rows}",
    () => {
      expect run_command("accounts reps") == refusal("reps: line 4: Ann  Lee is listed twice")
    },
    reps: "id,lat,lon,capacity\nAnn Lee,0,0,20\nBob,0,1,20\nAnn  Lee,0,2,20\n",
  )
}

test "a tab in a customer's name doesn't hide locks that would split it" with scenarios {
  with_files("{header}a,0,0.05,10,Acme Corp,Ann,yes\nb,0,0.9,10,Acme\tCorp,Bob,yes\n", () => {
    expect run_command("accounts reps") == refusal(
      "accounts: b is locked to a different representative than another branch of its customer"
    )
  })
}

// The white space that someone typed at each of the two places where a name might be parted.
type Gaps = [List<u8>; 2]

fn typed(gaps: Gaps) -> Text {
  choices = spaces.char_list()
  runs = gaps.map(gap => gap.map(pick => "{choices[Int(pick) % choices.size]}").join(""))
  "Ann{runs[0]}de{runs[1]}Lée"
}

test "names match exactly when they're parted in the same places, by any white space" (
  first: Gaps,
  second: Gaps,
) {
  (one, other) = (typed(first), unicode.upper(typed(second)))
  is_same = first.map(gap => gap.is_empty()) == second.map(gap => gap.is_empty())
  reps = read_reps("{reps_header}\"{one}\",0,0,1\n").rows
  rows = "a,0,0,1,\"{one}\",\"{one}\",\nb,0,0,1,\"{other}\",\"{other}\",\n"
  accounts = read_accounts("{accounts_header}{rows}", reps).rows
  expect (accounts[0].customer == accounts[1].customer) == is_same

  // A representative's name is kept as it was typed.
  expect reps[0].id == one and accounts[0].holder == :held(0)
  expect accounts[1].holder == if is_same { :held(0) } else { :departed(other) }

  outcome = reps_error("\"{one}\",0,0,1\n\"{other}\",0,0,1")
  expect if is_same { outcome.ends_with("{other} is listed twice") } else { outcome == "accepted" }
}

test "account ids match only if their white space is the same too" (first: Gaps, second: Gaps) {
  (one, other) = (typed(first), typed(second))
  outcome = accounts_error("\"{one}\",0,0,1,,,\n\"{other}\",0,0,1,,,")
  expect (outcome == "accepted") == (one != other)
}

// Turkish letters.

test "branches stay together, whichever Turkish i their name was typed with" with scenarios {
  accounts = """
    id,lat,lon,workload,customer,rep
    Mill,40,-89.8,30,Yılmaz,Ann
    Depot,40,-87.5,10,YILMAZ,Bob
    Store,40,-86.2,30,İpek,Bob
    Kiosk,40,-88.5,10,ipek,Ann
    Farm,40,-89.5,10,Göl,Ann
    Dock,40,-86.5,10,Gol,Bob

    """
  reps = "id,lat,lon,capacity\nAnn,40,-90,100\nBob,40,-86,100\n"
  with_files(accounts, () => {
    expect run_command("accounts reps") == CommandResult {
      stdout: """
        Balanced: every workload is within 5% of its share.
        6 accounts (0 locked), 2 representatives.

        Territories
        Rep  Accounts  Capacity  Workload  Off share  Handicap km  Travel km
        Ann         3       100        50       0.0%          0.0      272.6
        Bob         3       100        50       0.0%          0.0      272.6

        Ann: Mill, Depot, Farm
        Bob: Store, Kiosk, Dock

        Travel
                 Accounts  Total km  Average km, by workload
        Today           6     374.8                     44.3
        Planned         6     545.1                     61.3

        Accounts that change hands: 2
        Account  From  To   Workload
        Depot    Bob   Ann        10
        Kiosk    Ann   Bob        10

        Imbalance that remains: none

        """,
    }
  }, reps)
}

test "a representative keeps his key accounts, whichever Turkish i his name has" with scenarios {
  accounts = """
    id,lat,lon,workload,rep
    Hotel,40,-86.5,50,YILMAZ
    Mill,40,-89.5,25,Bob
    Yard,40,-89,25,Bob

    """
  reps = "id,lat,lon,capacity\nYılmaz,40,-90,100\nBob,40,-86,100\n"
  with_files(accounts, () => {
    expect run_command("accounts reps --protect 50") == CommandResult {
      stdout: """
        Balanced: every workload is within 5% of its share.
        3 accounts (0 locked, 1 protected), 2 representatives.

        Territories
        Rep     Accounts  Capacity  Workload  Off share  Handicap km  Travel km
        Yılmaz         1       100        50       0.0%            -      298.1
        Bob            2       100        50       0.0%          0.0      553.6

        Yılmaz: Hotel
        Bob: Mill, Yard

        Travel
                 Accounts  Total km  Average km, by workload
        Today           3     851.8                    287.5
        Planned         3     851.8                    287.5

        Accounts that change hands: 0

        Imbalance that remains: none

        """,
    }
  }, reps)
}

test "two representatives whose names differ only in a Turkish i are refused" with scenarios {
  with_files(
    "id,lat,lon,workload\nMill,40,-89.5,25\nYard,40,-86.5,25\n",
    () => {
      expect run_command("accounts reps") == refusal("reps: line 3: ipek is listed twice")
    },
    "id,lat,lon,capacity\nİpek,40,-90,100\nipek,40,-86,100\n",
  )
}

test "names match exactly when they have the same letters, with i, ı, I and İ as one" (
  before: List<Typed>,
  after: List<Typed>,
) {
  set_time_limit(120s)
  (first, second) = (each(Typed.all), each(Typed.all))
  (start, end) =
    (before.map(letter => letter.text).join(""), after.map(letter => letter.text).join(""))
  (one, other) = ("{start}{first.text}{end}", "{start}{second.text}{end}")
  is_same = first.plain == second.plain
  reps = read_reps("{reps_header}{one},0,0,1\n").rows
  accounts =
    read_accounts("{accounts_header}a,0,0,1,{one},,\nb,0,0,1,{other},{other},\n", reps).rows
  expect (accounts[0].customer == accounts[1].customer) == is_same
  expect reps[0].id == one
  expect accounts[1].holder == if is_same { :held(0) } else { :departed(other) }
  expect reps_error("{one},0,0,1\n{other},0,0,1").ends_with("is listed twice") == is_same

  // Account ids still have to match exactly.
  expect (accounts_error("{one},0,0,1,,,\n{other},0,0,1,,,") == "accepted") == (one != other)
}
