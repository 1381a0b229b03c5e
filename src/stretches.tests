// Takes a digit for each row's clashes, and returns an x for each row that's astray.
fn marked(digits: Str) -> Text {
  clashes = digits.bytes.map(digit => Int(digit) - '0')
  find_astray(clashes).map(astray => if astray { "x" } else { "." }).join("")
}

test "lone slips are let through" { expect marked("0010100010") == ".........." }

test "two clashes together are not" { expect marked("0002000000110") == "...x......xx." }

test "a long stretch takes in the rows among and beside its clashes" {
  expect marked("0000220002200000") == "..xxxxxxxxxxx..."
}
