const draws = 20_000

fn settings(seed: Int, spread: Spread, source: Source) -> List<F64> {
  List.filled_by(draws, number => Batch { number, seed, spread }.setting(source))
}

fn fraction_under(drawn: [F64], limit: F64) -> F64 {
  F64(drawn.count(setting => setting < limit)) / F64(drawn.size)
}

fn any_seed() -> Int { each(0, -1, Int.min_value(), Int.max_value()) }

test "an even spread makes all settings equally likely" {
  drawn = settings(any_seed(), :even, each(Source.layer(0), Source.material(2)))
  for limit in [-1.0, -0.9, -0.5, 0.0, 0.3, 0.9, 1.0] {
    expect fraction_under(drawn, limit).is_near((limit + 1.0) / 2.0, 0.01)
  }
}

test "a bell spread is normal, and its tails are discarded and not piled up at the ends" {
  drawn = settings(any_seed(), :bell, each(Source.layer(0), Source.material(2)))
  for (deviations, under) in [(-2.0, 0.0215), (-1.0, 0.1577), (0.0, 0.5), (1.0, 0.8423)] {
    expect fraction_under(drawn, deviations / 3.0).is_near(under, 0.01)
  }

  expect drawn.all(setting => setting.abs() < 1.0) and drawn.any(setting => setting > 0.97)
}

// Whether each pairing of their signs, and of their sizes, comes up as often as chance has it.
fn look_independent(first: [F64], second: [F64]) -> Bool {
  var counts = [0; 16]
  for at, setting in first {
    quarter = (2.0 * setting + 2.0).to_int_clamped(0, 3)
    counts[4 * quarter + (2.0 * second[at] + 2.0).to_int_clamped(0, 3)] += 1
  }

  counts.all(count => (F64(count) / F64(first.size)).is_near(1.0 / 16.0, 0.007))
}

test "settings are independent between errors, batches and seeds" {
  first = settings(1, :even, :layer(0))
  other = each(
    settings(1, :even, :layer(1)),
    settings(1, :even, :material(0)),
    settings(2, :even, :layer(0)),
  )

  expect look_independent(first, other)
  expect look_independent(first[1..], other) and look_independent(first[1..], first)
}

test "two materials don't share a setting" {
  expect look_independent(settings(1, :even, :material(2)), settings(1, :even, :material(3)))
}

test "batches are numbered from 0 to 999,999" {
  Batch { number: each(0, 999_999), seed: 1, spread: :even }.validate()

  number = each(-1, 1_000_000)
  expect Batch { number, seed: 1, spread: :even }.validate() fails :bad_batch_number(_)
}
