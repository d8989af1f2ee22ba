test "a time comes to exactly its cycles" {
  (text, cycles) = each(
    ("25us at 10MHz", 250),
    ("25us at 10000000Hz", 250),
    ("500ns at 10000kHz", 5),
    ("0.1ms at 10MHz", 1000),
    ("625us at 14.7456MHz", 9216),
    ("2s at 0.5Hz", 1),
    ("000000025us at 10.0000000MHz", 250),
    ("0.00000001s at 100MHz", 1),
    ("999999999ns at 1000MHz", 999_999_999),
    ("100000s at 1000MHz", 100_000_000_000_000),
    // Floating point is apt to put these just off a whole number.
    ("0.7us at 10MHz", 7),
    ("0.07s at 100Hz", 7),
    ("0.29s at 100Hz", 29),
  )
  expect parse(text) == TimedDelay { cycles, spelling: text }
}

test "case and blanks don't matter, and the spelling is kept" {
  (time, rate) = (each("2ms", "2MS", "2Ms", "2000.0uS"), each("3MHz", "3mhz", "3mHz", "3000KHZ"))
  expect parse("{time}{each(" at ", "\tAT\t", " \t At  ")}{rate}")
    == TimedDelay { cycles: 6000, spelling: "{time} at {rate}" }
}

test "a number has one to nine digits, maybe with a point among them, and isn't zero" {
  number = each(
    "",
    "0",
    "0.000",
    ".",
    ".5",
    "5.",
    "1.2.5",
    "+5",
    "-5",
    "1.-5",
    "1,000",
    "1_000",
    "1e3",
    "0x10",
    "５",
    "1000000000",
    "0000000001",
    "1.000000000",
    "18446744073709551617",
  )
  expect parse(each("{number}s at 10Hz", "10s at {number}Hz")) fails :wrong_form
}

test "each part has to be there, in its place" {
  text = each(
    "25us",
    "25us at",
    "at 10MHz",
    "25us 10MHz",
    "25 at 10MHz",
    "25us at 10",
    "25 us at 10MHz",
    "25us at 10 MHz",
    "25usat 10MHz",
    "25us at10MHz",
    "25us\u{c}at 10MHz",
    "25us @ 10MHz",
    "25µs at 10MHz",
    "25ps at 10MHz",
    "25us at 1GHz",
    "10MHz at 25us",
    "25us at 25us",
    "10MHz at 10MHz",
    "25us at 10MHz at 10MHz",
  )
  expect is_meant(text)
  expect parse(text) fails :wrong_form
}

test "of all words with one to three letters, only `at` joins a time to a rate" {
  letters = "abcdefghijklmnopqrstuvwxyz".char_list().map(letter => "{letter}")
  for first in letters {
    for second in [""] + letters {
      for third in [""] + letters {
        word = "{first}{second}{third}"
        if word == "at" { continue }
        for spelling in [word, word.upper_ascii()] {
          expect parse("25us {spelling} 10MHz") fails :wrong_form
        }
      }
    }
  }
}

test "a time has to come to between 1 and 10^14 cycles" {
  text = each(
    "99ns at 10MHz",
    "0.00000001ns at 0.00000001Hz",
    "100000.001s at 1000MHz",
    "200000s at 1000MHz",
    "999999999s at 999999999MHz",
  )
  expect parse(text) fails :out_of_range
  expect cycles_in(
    Quantity { numerator: 200_000_000_000_001, denominator: 2 },
    Quantity { numerator: 1, denominator: 1 },
  ) fails :out_of_range
}

test "a time between two cycles isn't rounded, however close it is" {
  expect parse("25us at 14.7456MHz") fails :not_whole(368)
  expect parse("1.00000001s at 1Hz") fails :not_whole(1)
  expect parse("1.00000001s at 9.9999999Hz") fails :not_whole(9)
}

type Digits = Int where 1 <= it <= 999_999_999
type PlaceCount = Int where 0 <= it <= 8

// Writes the digits with a point in front of the last few.
fn with_point(digits: Int, places: Int) -> Text {
  text = digits.zero_pad(places + 1)
  if places == 0 { text } else { "{text[..text.size - places]}.{text[text.size - places..]}" }
}

test "the cycles are what comes of multiplying the digits, and moving the point by hand" (
  time: Digits,
  rate: Digits,
  time_places: PlaceCount,
  rate_places: PlaceCount,
) {
  for (time_unit, left) in [("s", 0), ("ms", 3), ("us", 6), ("ns", 9)] {
    for (rate_unit, right) in [("Hz", 0), ("kHz", 3), ("MHz", 6)] {
      product = "{"0".repeat(25)}{time * rate}{"0".repeat(right)}"
      point = product.size - (time_places + rate_places + left)
      whole = product[..point].parse_digits(10) else Int.max_value()
      is_whole = product[point..].bytes.all(digit => digit == '0')
      text =
        "{with_point(time, time_places)}{time_unit} at {with_point(rate, rate_places)}{rate_unit}"
      if is_whole and 1 <= whole <= max_cycles {
        expect parse(text).cycles == whole
      } else if 1 <= whole < max_cycles {
        expect parse(text) fails :not_whole(whole)
      } else {
        expect parse(text) fails :out_of_range
      }
    }
  }
}

test "any text is read or refused, without a panic" (time: Text, rate: Text) {
  for text in [time, "{time} at {rate}", "{time}s at {rate}Hz"] {
    _ = is_meant(text)
    _ = parse(text) catch _ { continue }
  }
}
