import ./assembly
import ./balance
import ./model
import ./refusal { Refusal }
import ./samples { BlockSize }

fn spread_of(text: Str) -> Spread {
  program = assembly.parse(text).program
  measure(program, region.find(program))
}

test "routes are even just if they all have one length" (seed: u64, size: BlockSize) {
  text = samples.firmware(seed, size)
  lengths = model.route_lengths(assembly.parse(text).program)
  expect spread_of(text).is_even() == (lengths.size == 1)
}

// `measure` panics if what it found fails the proved check.
test "a tangle is even just if it needs no padding, and is even once it has some" {
  var even = 0, uneven = 0
  for seed in u64(0)..3000 {
    text = samples.tangle(seed)
    spread = spread_of(text) catch Refusal(_) { continue }
    if spread.is_even() { even += 1 } else { uneven += 1 }

    result = balance.balance(assembly.parse(text)) catch Refusal { reason: :no_room, .. } {
      continue
    }

    expect spread.is_even() == (result.added_bytes == 0)
    expect spread_of(result.code.text) == Spread { quickest: result.delay, slowest: result.delay }
  }

  expect even > 200 and uneven > 200
}
