import codec
import ./samples { noise, other_prose, prose }

fn is_far(a: [u8], b: [u8]) -> Bool { of(a).differs_by(of(b), 50) }

test "encrypting, encoding or zeroing a text moves its distribution by half" {
  expect is_far(prose, noise(prose.size))
  expect is_far(prose, codec.base64(prose))
  expect is_far(prose, prose.bytes.map(byte => byte ^ 0x55))
  expect is_far(prose, List.filled(prose.size, u8(0)))
  expect is_far(noise(10_000), prose)
}

test "an edit, a rewrite or another compressed file doesn't" {
  expect not is_far(prose, prose.replace("Tuesday", "Friday 13 March"))
  expect not is_far(prose, other_prose)
  expect not is_far(prose, prose.repeat(100))
  expect not is_far(noise(10_000), noise(5_000, seed: 2))
}

test "the distance is the share of bytes that would have to change" {
  expect of("aaaa").differs_by(of("aaab"), 25) and not of("aaaa").differs_by(of("aaab"), 26)
  expect of("abc").differs_by(of("xyz"), 100)
}

test "the order of the bytes doesn't matter" (first: u8, rest: List<u8>) {
  contents = concat([[first], rest])
  expect not of(contents).differs_by(of(contents.reversed()), 1)
}
