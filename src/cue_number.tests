test "a number has one spelling" {
  expect is_well_formed(each("1", "10", "0.5", "4.05", "120.125"))
  expect not is_well_formed(each("", "0", "01", "1.", ".5", "1.50", "00.5", "1.2.3", "-1", "1a"))
}

test "numbers are in the order of their values" {
  ordered = ["0.05", "0.5", "1", "1.05", "1.1", "1.15", "2", "9.9", "10", "10.5", "100"]
  for i, first in ordered {
    for j, second in ordered { expect precedes(first, second) == (i < j) }
  }
}

test "a new cue takes the next whole number if that's free" {
  expect between(none, none) == "1"
  expect between("4.5", none) == "5"
  expect between("19", "30") == "20"
  expect between("999", none) == "1000"
}

test "otherwise it takes a point number" {
  expect between(none, "1") == "0.5"
  expect between("2", "3") == "2.5"
  expect between("2.5", "3") == "2.7"
  expect between("2", "2.1") == "2.05"
  expect between("2.99", "3") == "2.995"
}

test "there's always room for another cue" (goes_up: List<Bool>) {
  var low: CueNumber? = none, high: CueNumber = "11"
  for is_up in goes_up + List.filled(40, each(true, false)) {
    number = between(low, high)
    expect precedes(low else "0", number) and precedes(number, high)
    if is_up { low = number } else { high = number }
  }
}

type Hundredths = Int where 1 <= it <= 12_000

fn number_of(value: Hundredths) -> CueNumber {
  "{value / 100}.{(value % 100).zero_pad(2)}".without_trailing_zeros()
}

// The claims on a show's order use `precedes` too, so they wouldn't notice a slip in it.
test "any two numbers are ordered by value, and a new one falls between them" (
  first: Hundredths,
  other: Hundredths,
) {
  second = each(other, min(first + 1, 12_000))
  expect precedes(number_of(first), number_of(second)) == (first < second)
  if first < second {
    value = between(number_of(first), number_of(second)).to_float() else panic("it's a number")
    expect F64(first) / 100.0 < value < F64(second) / 100.0
  }
}
