// Amounts of time. They're whole hundredths of an hour everywhere, so that every sum is exact.

// One amount in a file. The limit is over a century of work, and keeps sums far from overflow.
pub type Hours = Int where 0 <= it <= 1_000_000_00

type Written = Decimal(2)

// How a message describes what `parse` accepts.
pub const accepted_form = "hours from 0 to 1000000, with up to two decimals"

// Reads hours such as "7.5". It never rounds, so it refuses "7.125". It also refuses "1.200", whose
// writer may mean 1,200, and "1e2", though a Decimal would read both.
pub fn parse(text: Str) -> Hours? {
  decimals = text.cut('.').1 else ""
  if decimals.size > 2 or text.has('e') or text.has('E') { return none }
  Hours.of((try Written.read(text)).units)
}

// Writes hundredths as hours, such as "1,207.5".
pub fn show(hundredths: i128) -> Text {
  require hundredths >= 0

  "{hundredths / 100}.{Int(hundredths % 100).zero_pad(2)}".without_trailing_zeros().with_commas()
}

expect parse("7.5") == 7_50 and parse("0") == 0 and parse("1000000") == 1_000_000_00
expect parse(each("", "-1", "7.125", "7,5", "7:30", "1000000.01")) is none
expect show(1207_50) == "1,207.5" and show(100_00) == "100" and show(1) == "0.01" and show(0) == "0"
expect show(i128(Int.max_value()) * 10) == "922,337,203,685,477,580.7"

test "what's shown reads back the same" (amount: Hours) {
  expect parse(show(amount).replace(",", "")) == amount
}

test "a number is hours just if it has no exponent and at most two decimals" (
  whole: u16?,
  digits: [u8; 4],
) {
  decimals = digits[..each(0..=4)].map(digit => Int(digit % 10))
  point = if decimals.is_empty() { each("", ".") } else { "." }
  exponent = each("", "e0", "E1", "e+2", "e-1")
  written = "{each("", "+")}{whole.map(it => "{it}") else ""}{point}{decimals.map(it => "{it}").join("")}{exponent}"
  if exponent != "" or decimals.size > 2 or (whole is none and decimals.is_empty()) {
    expect parse(written) is none
  } else {
    expect parse(written)
      == Int(whole else 0) * 100 + (decimals.get(0) else 0) * 10 + (decimals.get(1) else 0)
  }
}
