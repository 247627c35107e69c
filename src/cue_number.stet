// Cue numbers, such as 4 and 4.5. The stage manager's book has them too, so an inserted cue gets a
// point number, and the others keep theirs. They're kept as text so that there's always room for
// another one between two.

pub type CueNumber = Text where is_well_formed(it), "must be a cue number, such as 4 or 4.5"

fn is_digits(text: Str) -> Bool {
  not text.is_empty() and text.bytes.all(byte => byte.is_digit())
}

// A number is above zero, and has no spare zero at either end, so it has only one spelling.
fn is_well_formed(text: Str) -> Bool {
  (whole, fraction) = text.cut('.')
  is_counting_number = is_digits(whole) and not whole.starts_with("0")
  places = fraction else return is_counting_number
  (is_counting_number or whole == "0") and is_digits(places) and not places.ends_with("0")
}

pub fn precedes(first: Str, second: Str) -> Bool {
  first_digits = first.find_or_end('.')
  second_digits = second.find_or_end('.')
  first_digits < second_digits or (first_digits == second_digits and first < second)
}

// Chooses the number for a new cue between these neighbors, either of which may be missing. That's
// the next whole number if it's free, and otherwise the middle one of those with the fewest places.
pub fn between(previous: CueNumber?, next: CueNumber?) -> CueNumber {
  low: Text = previous else "0"
  (whole, fraction) = low.cut('.')
  next_whole = plus_one(whole)
  high = next else return next_whole
  if precedes(next_whole, high) { return next_whole }

  for places in 0..=max(low.size, high.size) {
    stem = "{whole}.{(fraction else "").first_bytes(places).pad_end(places, '0')}"
    free = List
      .filled_by(9, index => "{stem}{index + 1}")
      .filter(number => precedes(low, number) and precedes(number, high))
    if not free.is_empty() { return free[(free.size - 1) / 2] }
  }

  panic("the previous cue's number is below the next one's")
}

fn plus_one(digits: Str) -> Text {
  last =
    digits.bytes.find_last_where(digit => digit != '9') else return "1" + "0".repeat(digits.size)
  "{digits[..last]}{Char(digits[last] + 1)}{"0".repeat(digits.size - last - 1)}"
}
