// How often each byte value occurs in a file. Edits barely move that, while encrypting, encoding or
// zeroing a file does.

const whole = 65_535

// Each byte value's share of the file, out of `whole` and rounded down.
pub data Distribution { shares: [u16; 256] }

pub type Percent = Int where 1 <= it <= 100

spec fn occurrences(contents: [u8], value: Int) -> Int { contents.count(byte => byte == value) }

pub spec fn Distribution.describes(self, contents: [u8]) -> Bool {
  opaque
  every value in 0..256 {
    @shares[value] == occurrences(contents, value) * whole / max(contents.size, 1)
  }
}

pub fn of(contents: [u8]) -> Distribution {
  claim result.describes(contents)

  if contents.is_empty() { return Distribution { shares: [0; 256] } }
  var counts = [0; 256]
  for at, byte in contents {
    invariant every value in 0..256 { counts[value] == occurrences(contents[..at], value) }

    counts[byte] += 1
  }

  var shares: [u16; 256] = [0; 256]
  for value, count in counts { shares[value] = u16(count * whole / contents.size) }
  Distribution { shares }
}

// What two distributions have in common, among the byte values below `end`.
spec fn Distribution.overlap(self, other: Distribution, end: Int) -> Int {
  require 0 <= end <= 256

  if end == 0 { return 0 }
  @overlap(other, end - 1) + min(@shares[end - 1], other.shares[end - 1])
}

// Whether at least this percentage of one file's bytes would have to change value to give it the
// other's distribution. That's the total variation distance, which rounding can raise by 0.4%.
pub fn Distribution.differs_by(self, other: Distribution, percent: Percent) -> Bool {
  claim result == (@overlap(other, 256) * 100 <= (100 - percent) * whole)

  var overlap = 0
  for value in 0..256 { overlap += min(@shares[value], other.shares[value]) }

  (whole - overlap) * 100 >= percent * whole
}

// Repeat each file until both have `a.size * b.size` bytes, and pair off bytes of equal value. This
// is the number of pairs, among the values below `end`. Every other byte would have to change.
spec fn pairs(a: [u8], b: [u8], end: Int) -> Int {
  if end <= 0 { return 0 }
  pairs(a, b, end - 1) + min(occurrences(a, end - 1) * b.size, occurrences(b, end - 1) * a.size)
}

// What the answer says of the files' own bytes, with no rounding.
pub proof fn distance_is_true(
  a: [u8],
  b: [u8],
  of_a: Distribution,
  of_b: Distribution,
  percent: Percent,
) {
  require a.size > 0 and b.size > 0 and of_a.describes(a) and of_b.describes(b)

  spec size = a.size * b.size
  spec changed = size - pairs(a, b, 256)

  // Files that are as far apart as the limit are never missed.
  claim if changed * 100 >= percent * size { of_a.differs_by(of_b, percent) }

  // Files that fall short of it by 0.4% are never reported.
  claim if changed * 1000 <= (percent * 10 - 4) * size { not of_a.differs_by(of_b, percent) }

  rounding_is_small(a, b, of_a, of_b, 256)
}

proof fn rounding_is_small(a: [u8], b: [u8], of_a: Distribution, of_b: Distribution, end: Int) {
  require a.size > 0 and b.size > 0 and of_a.describes(a) and of_b.describes(b) and 0 <= end <= 256

  spec size = a.size * b.size
  claim of_a.overlap(of_b, end) * size <= pairs(a, b, end) * whole
  claim pairs(a, b, end) * whole <= (of_a.overlap(of_b, end) + end) * size

  if end > 0 {
    rounding_is_small(a, b, of_a, of_b, end - 1)
    share_is_close(occurrences(a, end - 1), a.size, b.size, of_a.shares[end - 1])
    share_is_close(occurrences(b, end - 1), b.size, a.size, of_b.shares[end - 1])
  }
}

proof fn share_is_close(count: Int, size: Int, repeats: Int, share: Int) {
  require count >= 0 and size > 0 and repeats > 0 and share == count * whole / size
  claim share * size * repeats <= count * repeats * whole <= (share + 1) * size * repeats
}
