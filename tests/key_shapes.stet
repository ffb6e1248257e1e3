// The shapes of keys that the tests and the benchmarks use. The allocator sorts and finds some
// shapes in other ways than the rest, so each has to be tried.

// A grid packs a row and a column into one key, and a cube packs three numbers. Each side is
// long enough for a million keys, or in a small one for a few thousand.
pub type KeyShape =
  | counter
  | counter_from_1000
  | counter_around_zero
  | strided
  | hashed
  | grid
  | small_grid
  | grid_by_millions
  | cube
  | small_cube
  | counter_with_outlier
  | counter_with_max
  | counter_with_min_and_max
  | grid_with_outlier

// Different numbers get different keys.
pub fn KeyShape.key(self, n: Int) -> Int {
  match self {
    :counter => n
    :counter_from_1000 => n + 1000
    :counter_around_zero => n - 50
    :strided => n * 48_000
    :hashed => Int.wrap(u64(n) *% 0x9e37_79b9_7f4a_7c15)
    :grid => in_grid(n, 1000)
    :small_grid => in_grid(n, 100)
    :grid_by_millions => n / 1000 * 1_000_000 + n % 1000
    :cube => in_cube(n, 100)
    :small_cube => in_cube(n, 10) - (3 << 42)  // Its first keys are negative.
    :counter_with_outlier => if n == 0 { 1_000_000_000_000 } else { n }
    :counter_with_max => if n == 0 { Int.max_value() } else { n }
    :counter_with_min_and_max => [Int.min_value(), Int.max_value()].get(n) else n
    :grid_with_outlier => if n == 0 { -1 } else { in_grid(n, 1000) }
  }
}

fn in_grid(n: Int, side: Int) -> Int { ((n / side) << 32) + n % side }

fn in_cube(n: Int, side: Int) -> Int {
  ((n / (side * side)) << 42) + ((n / side % side) << 21) + n % side
}
