// Sends the largest uploads in chunks, to a built server with the least memory for them.
import web
import ./built { Listing, Page, admin_token, client, join, largest_file, start, stop }

// Sends these bytes with no Content-Length.
fn upload_in_chunks(
  member: web.Client,
  path: Str,
  contents: [u8],
  headers: [(Str, Str)] = [],
  chunk_size: Size = 1 << 16,
) -> web.SendResult {
  member.upload("/files/{path}", web.Request { method: "PUT", headers }, none, sent => {
    if sent == contents.size { return none }
    chunk = contents[sent..].first_items(chunk_size)
    sent += chunk.size
    copy chunk
  })
}

fn check_saved(member: web.Client, path: Str, contents: [u8], sent: web.SendResult) {
  Console.print(path)
  if sent.status() != 201 { panic("an upload in chunks was refused") }
  listed = member.get_json<Page<Listing>>("/files?prefix={path}").items
  stored = member.request("/files/{path}", web.Request { max_body: largest_file })
  if listed[0].size != contents.size or stored.body != contents { panic("it came back different") }
}

fn send_in_chunks(ann: web.Client) {
  too_large = List.filled_by(largest_file + 1, i => u8(i % 251))
  (largest, less) = (too_large[..largest_file], too_large[..largest_file - 4096])
  check_saved(ann, "largest", largest, upload_in_chunks(ann, "largest", largest))
  check_saved(ann, "less", less, upload_in_chunks(ann, "less", less))
  keyed = upload_in_chunks(ann, "keyed", largest, [("idempotency-key", "k")])
  check_saved(ann, "keyed", largest, keyed)
  if upload_in_chunks(ann, "over", too_large).status() != 413
      or ann.send("/files/over", web.Request {}).status() != 404 {
    panic("too large a file wasn't refused")
  }
}

// A buffer of unknown size grows by doubling, so these are the sizes at which it may go wrong.
fn send_each_size(ann: web.Client) {
  contents = List.filled_by(largest_file, i => u8(i % 251))
  for power in [0, 16, 20, 26, 27] {
    for size in (1 << power) - 1..=min((1 << power) + 1, largest_file) {
      for chunk_size in [10_007, largest_file] {
        (path, sent) = ("{size}-by-{chunk_size}", contents[..size])
        check_saved(ann, path, sent, upload_in_chunks(ann, path, sent, chunk_size: chunk_size))
      }
    }
  }
}

fn main() {
  var server = start(memory: "520M")
  ann = join(client(admin_token))
  send_each_size(ann)
  send_in_chunks(ann)
  stop(edit server)
}
