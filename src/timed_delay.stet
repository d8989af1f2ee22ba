// Reads a delay that's given as a time, such as `25us at 10MHz`, and works out its cycles.
import ./timeline { max_cycles }

// `spelling` is the time and the rate as they were written, joined by ` at `.
pub data TimedDelay { cycles: Int, spelling: Text }

pub type Fault =
  | wrong_form
  | out_of_range
  | not_whole(below: Int)  // It comes to more than this many cycles, and less than one more.

pub fn Fault.message(self) -> Text {
  match self {
    :wrong_form => ".delay takes a time and a rate as in '25us at 10MHz', each above 0 and with at most nine digits"
    :out_of_range => ".delay has to come to between 1 and {max_cycles.with_commas()} cycles"
    :not_whole(below) => ".delay has to come to a whole number of cycles, but it's between {below.with_commas()} and {(below + 1).with_commas()}"
  }
}

const max_digits = 9

// A number of seconds or hertz. It's a fraction, so nothing is ever rounded.
type Quantity { numerator: Term, denominator: Term }

// Nine digits of megahertz, or eight places of a nanosecond, are well within this.
type Term = Int where 1 <= it <= 1_000_000_000_000_000_000

table Unit | is_rate: Bool | numerator: Int | denominator: Int {
  s        | false         | 1              | 1
  ms       | false         | 1              | 1_000
  us       | false         | 1              | 1_000_000
  ns       | false         | 1              | 1_000_000_000
  hz       | true          | 1              | 1
  khz      | true          | 1_000          | 1
  mhz      | true          | 1_000_000      | 1
}

// Returns true if the text has `at` or a unit, so that it can't have been meant as cycles.
pub fn is_meant(text: Str) -> Bool {
  words_of(text).any(word => {
    (_, letters) = cut_letters(word)
    letters == "at" or Unit.from_name(letters) is not none
  })
}

pub fn parse(text: Str) -> TimedDelay {
  [time, joiner, rate] = words_of(text)[..] else fail Fault.wrong_form
  if not joiner.equals_no_case_ascii("at") { fail Fault.wrong_form }
  seconds = quantity_named(time, is_rate: false) else fail Fault.wrong_form
  hertz = quantity_named(rate, is_rate: true) else fail Fault.wrong_form
  TimedDelay { cycles: cycles_in(seconds, hertz), spelling: "{time} at {rate}" }
}

fn words_of(text: Str) -> List<Str> {
  text.split_in(ascii_set(" \t")).filter(word => not word.is_empty())
}

// Cuts off the letters that a word ends with, and returns them in lower case.
fn cut_letters(word: Str) -> (Str, Text) {
  var at = word.size
  while at > 0 and word[at - 1].is_letter() { at -= 1 }
  (word[..at], word[at..].lower_ascii())
}

// Returns none for a zero too.
fn quantity_named(word: Str, is_rate: Bool) -> Quantity? {
  (number, letters) = cut_letters(word)
  unit = try Unit.from_name(letters)
  (whole, after_point) = number.cut('.')
  if unit.is_rate != is_rate or whole.is_empty() or after_point == "" { return none }

  fraction = after_point else ""
  digits = "{whole}{fraction}"
  if digits.size > max_digits { return none }
  Quantity {
    numerator: try Term.of((try digits.parse_digits(10)) * unit.numerator),
    denominator: 10.pow(fraction.size) * unit.denominator,
  }
}

// Returns true if `cycles` ticks of the clock take exactly that time.
spec fn lasts(cycles: Int, hertz: Quantity, seconds: Quantity) -> Bool {
  cycles * hertz.denominator * seconds.denominator == seconds.numerator * hertz.numerator
}

fn cycles_in(seconds: Quantity, hertz: Quantity) -> Int {
  claim if succeeds {
    1 <= result <= 100_000_000_000_000 and lasts(result, hertz, seconds)
  }

  claim every cycles in 1..=100_000_000_000_000 {
    if lasts(cycles, hertz, seconds) { succeeds }
  }

  numerator = i128(seconds.numerator) * hertz.numerator
  denominator = i128(seconds.denominator) * hertz.denominator
  (whole, is_whole) = (numerator / denominator, numerator % denominator == 0)
  if whole < 1 or whole > max_cycles or (whole == max_cycles and not is_whole) {
    fail Fault.out_of_range
  }

  if not is_whole { fail Fault.not_whole(Int(whole)) }
  Int(whole)
}
