// How often each byte value occurs in a file. Edits barely move that, while encrypting, encoding or
// zeroing a file does.

const whole = 65_535

// Each byte value's share of the file, out of `whole` and rounded down.
pub data Distribution { shares: [u16; 256] }

pub type Percent = Int where 1 <= it <= 100

pub fn of(contents: [u8]) -> Distribution {
  if contents.is_empty() { return Distribution { shares: [0; 256] } }
  var counts = [0; 256]
  for byte in contents { counts[byte] += 1 }
  var shares: [u16; 256] = [0; 256]
  for value, count in counts { shares[value] = u16(count * whole / contents.size) }
  Distribution { shares }
}

// Whether at least this percentage of one file's bytes would have to change value to give it the
// other's distribution. That's the total variation distance, which rounding can raise by 0.4%.
pub fn Distribution.differs_by(self, other: Distribution, percent: Percent) -> Bool {
  var overlap = 0
  for value in 0..256 { overlap += min(@shares[value], other.shares[value]) }
  (whole - overlap) * 100 >= percent * whole
}
