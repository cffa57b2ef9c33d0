import ./roster { Holder }
import ./samples { account, branch, rep }

fn of_2000(text: Str) -> Int? { Limit.read(text).map(limit => limit.in_accounts(2000)) }

test "a limit is a count, or a percentage that's rounded down" {
  (text, expected) = each(
    ("0", 0),
    ("023", 23),
    ("5000", 5000),
    ("0%", 0),
    ("0.04%", 0),
    ("0.05%", 1),
    (".5%", 10),
    ("7.5%", 150),
    ("7.54%", 150),
    ("99.99%", 1999),
    ("100.00%", 2000),
  )
  expect of_2000(text) == expected
}

test "a count may be of any size" {
  expect of_2000("9223372036854775808") == Int.max_value()
  expect Limit.read("00123456789012345678901234567890") == :vast("123456789012345678901234567890")
}

test "anything else is no limit" {
  expect of_2000(each("", "-1", "+1", "2.5", "2.0", "1e2", "1,000", " 1", "ten", "٣")) is none
  expect of_2000(each("%", ".%", "-0%", "+1%", "1e1%", "5 %", "5%%", "1.2.%")) is none
  expect of_2000(each("100.01%", "1.234%", "1.500%", "99999999999999999999%")) is none
}

// The third representative has no capacity.
fn forced_for(holders: [Holder]) -> Int {
  accounts = holders.map(holder => branch("chain", holder)) + [account(0.0, 1, :held(0))]
  forced([rep(0.0), rep(1.0), rep(2.0, 0)], accounts, customers.group(accounts))
}

test "a customer's moves are forced, but for the most that one holder has" {
  expect forced_for([:held(1), :held(1)]) == 0
  expect forced_for([:held(0), :held(1), :held(1)]) == 1
  expect forced_for([:held(0), :held(2), :held(2)]) == 2
  expect forced_for([:nobody, :departed("Cy"), :held(2)]) == 3
}

test "a lock forces its customer's other branches to join it" {
  expect forced_for([:locked(0), :held(1), :held(1), :held(0)]) == 2
  expect forced_for([:locked(2), :held(2), :nobody]) == 1
}

test "so does a protected branch" {
  expect forced_for([:protected(0), :held(1), :held(1), :held(0)]) == 2
}
