import nearest_pharmacy { Index }
import ../bench/country { Country }

// The last release that wrote version 1 saved this.
const saved: [u8] = embed "version_1.index"

test "an index in the first version of the format loads as the one that's built today" {
  expect saved[4] == 1
  expect Index.from_bytes(saved) == Country.realistic(12, 40, 16).index()
}
