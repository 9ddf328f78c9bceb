// Plain helpers for the tests and for the scripts in test/, which can't import a .tests file. The
// models use these, so they mustn't call the package.

pub fn numbers(count: Int) -> List<Int> { List.filled_by(count, i => i) }

// The owner's own way to draw numbers, from an x that starts at 1.
pub fn draw(edit x: Int, below: Int) -> Int {
  x = 48_271 * x % 2_147_483_647
  x % below
}

pub fn subsets(size: Int) -> List<List<Int>> {
  List.filled_by(1 << size, bits => numbers(size).filter(item => (bits >> item) & 1 == 1))
}

// Each pair of the numbers below `size`, with the smaller first.
pub fn all_pairs(size: Int) -> List<(Int, Int)> {
  numbers(size).flat_map(later => numbers(later).map(earlier => (earlier, later)))
}
