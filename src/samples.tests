// Contents and rows for the tests.
import random
import server/attachments { fake_file }
import ./distribution
import ./paths { FilePath }
import ./state { State, Token, Version }

pub const prose = "The committee met on Tuesday to go over next year's budget. It agreed to mend the roof first, and to put off the new kitchen until the spring."

pub const other_prose = "Whisk two eggs with a cup of milk, fold in the flour, and leave the batter to rest for an hour. Fry each pancake in a little butter."

// What encrypted or compressed contents look like.
pub fn noise(size: Size, seed: u64 = 1) -> List<u8> {
  var rng = random.new(seed)
  List.filled_by(size, _ => u8(rng.below(256)))
}

// A version for a test that has no server, and so no disk.
pub fn version(path: FilePath, contents: Str) -> Version {
  Version { path, contents: fake_file(contents), distribution: distribution.of(contents) }
}

pub fn state_with_tokens(ids: [Str]) -> State {
  var state = State {}
  for id in ids {
    state.tokens.insert(id, Token { member: id, secret_hash: id })
  }

  state
}
