// Paths are only names in the store, and never reach the disk. They're still kept to what a client
// can put in a URL, and can save under its own folder without leaving it.

pub const max_path_bytes = 1024

pub type FilePath = Text
  where is_valid(it),
    "needs 1 to 1,024 bytes, with no control character, backslash, or empty, . or .. part"

fn is_valid(path: Str) -> Bool {
  path.size <= max_path_bytes
    and path.bytes.all(byte => byte >= ' ' and byte != 127 and byte != '\\')
    and path.split('/').all(is_valid_part)
}

// The router also looks for dots between semicolons, so a file named "a;.." couldn't be fetched.
fn is_valid_part(part: Str) -> Bool {
  part != "" and part.split(';').all(piece => piece != "." and piece != "..")
}

expect is_valid("a") and is_valid("docs/naïve plan..txt") and is_valid("a".repeat(1024))

expect not is_valid(
  each("", "/a", "a/", "a//b", "./a", "a/../b", "..;", "a\\b", "a\nb", "a".repeat(1025))
)
