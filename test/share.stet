// Members' share of memory is filled by what's saved, and by nothing that only passes through. So a
// busy server has to take exactly as many files as a quiet one, and then no more.
import io
import tasks
import web
import ./built { admin_token, client, join, join_frozen, start, stop, upload }

const large_bytes = 16 << 20

// Returns how many files were saved before the first was refused.
fn fill(member: web.Client) -> Int {
  var count = 0
  loop {
    status = upload(member, count.zero_pad(1024), "x")
    if status == 507 { break }
    if status != 201 {
      panic("an upload was neither saved nor refused for lack of room")
    }

    count += 1
  }

  large = List.filled(large_bytes, u8(0))
  for attempt in 0..1000 {
    if upload(member, "more", if attempt % 100 == 0 { large } else { "x".bytes }) != 507 {
      panic("an upload was saved after the share was full")
    }
  }

  count
}

// Makes large requests and gets large replies, none of which saves anything, until it's canceled.
fn make_traffic(frozen: web.Client) {
  large = List.filled(large_bytes, u8(0))
  while not tasks.is_canceled() {
    _ = upload(frozen, "large", large)
    _ = frozen.send("/files?limit=1000", web.Request {})
  }
}

fn capacity(is_busy: Bool) -> Int {
  var server = start(memory: "128M")
  admin = client(admin_token)
  (member, frozen) = (join(admin), join_frozen(admin))
  count = if is_busy {
    tasks.race(() => fill(member), () => make_traffic(frozen)).0
  } else {
    fill(member)
  }

  stop(edit server)
  io.remove_tree("data")
  count
}

fn main() {
  quiet = capacity(is_busy: false)
  Console.print("{quiet} files fit")

  // README.md allows 18 KB for each of these files, and as much for its change.
  if quiet < (128 << 20) / 36_000 { panic("the server was full too soon") }
  if capacity(is_busy: true) != quiet { panic("traffic changed how many files fit") }
}
