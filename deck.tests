fn first_draws(size: Size, seed: Str, count: Size) -> List<Int> {
  var deck = Deck.new(size, seed)
  for _ in 0..count { _ = deck.draw() }
  deck.drawn
}

// These orders were worked out separately, with Python's hashlib.
test "a seed always gives the same order" {
  seed = "31415926535897932384"
  expect first_draws(10, seed, 10) == [3, 8, 9, 4, 2, 1, 7, 5, 0, 6]
  expect first_draws(1 << 56, seed, 3) == [6725710260791091, 29509804255785917, 68670459551563881]
}

test "drawing them all gives each record once" (size: u8, seed: Text) {
  var deck = Deck.new(size, seed)
  for turn in 0..Int(size) { expect deck.turn_of(deck.draw()) == turn }
  expect deck.drawn.sorted() == List.filled_by(size, record => record)
  expect deck.moved.is_empty()
}

test "every order of four records is about as common as any other" {
  var counts = Map<List<Int>, Int>()
  for seed in 0..12_000 { counts.increment(first_draws(4, "{seed}", 4)) }
  expect counts.size == 24

  // With 23 degrees of freedom, a fair shuffle passes this 999 times in 1,000.
  chi_squared = counts.values().sum(count => F64((count - 500).pow(2)) / 500.0)
  expect chi_squared < 49.7
}
