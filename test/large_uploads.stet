// Sends the largest uploads to a built server that has the least memory that README.md allows.
import tasks
import web
import ./built { admin_token, client, join, join_frozen, largest_file, start, stop, upload }

// Bo creates small files without a pause, while Ann uploads the largest again and again.
fn write_beside(ann: web.Client, bo: web.Client, prefix: Str, anns_statuses: [u16]) {
  large = List.filled(largest_file, u8(0))
  _ = tasks.all(
    () => {
      for status in anns_statuses {
        if upload(ann, "big", large) != status { panic("a large upload got the wrong status") }
      }
    },
    () => {
      for number in 0..3000 {
        if upload(bo, "{prefix}-{number}", "x") != 201 { panic("a small upload was refused") }
      }
    },
  )
}

// An upload that's only passing through memory doesn't fill the server.
fn send_largest(admin: web.Client) {
  large = List.filled(largest_file, u8(0))
  if upload(join(admin), "large", large) != 201 { panic("the largest file was refused") }

  // Nor does one that has a key, or its repeat, which would get 200 if it were saved again.
  member = join(admin)
  for _ in 0..2 {
    if upload(member, "keyed", large, [("idempotency-key", "k")]) != 201 {
      panic("the largest file wasn't saved once under its key")
    }
  }
}

fn main() {
  var server = start(memory: "520M")
  admin = client(admin_token)
  send_largest(admin)
  write_beside(join(admin), join(admin), "working", [u16(201)] + List.filled(19, u16(200)))
  write_beside(join_frozen(admin), join(admin), "frozen", List.filled(20, u16(423)))
  stop(edit server)
}
