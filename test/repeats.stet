// On the built server's cores, an upload that freezes its token is sent twelve times at once.
import tasks
import web
import ./built { Entry, Page, admin_token, client, issue, join, set_limits, start, stop, upload }

fn empty_file(script: web.Client) -> List<u8> {
  headers: [(Str, Str)] = [("idempotency-key", "k1")]
  reply = script.request("/files/a", web.Request { method: "PUT", headers })
  if reply.status != 200 { panic("a repeat got another status") }
  copy reply.body
}

fn main() {
  var server = start()
  admin = client(admin_token)
  set_limits(admin, `{"max_emptied":0,"max_overwritten":1000}`)

  ann = join(admin)
  for _ in 0..1000 {
    if upload(ann, "a", "one") is not some(200 | 201) { panic("an upload failed") }
    issued = issue(admin)
    script = client(issued.token)
    bodies = tasks.map_index(12, _ => empty_file(script))
    if bodies.any(it => it != bodies[0]) { panic("a repeat got another body") }
    if admin.get_json<Page<Entry>>("/tokens/{issued.id}/changes").items.size != 1 {
      panic("the upload wasn't saved just once")
    }

    if upload(script, "a", "", [("idempotency-key", "k2")]) != 423 { panic("it wasn't frozen") }
  }

  stop(edit server)
}
