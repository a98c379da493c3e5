// Writes that are sent again under an idempotency key.
import runtime
import tasks
import server/scenarios {
  Reply, kill, main_host, move_clock, power_loss, set_disk_fault, start, stored_rows, wait,
}
import ./scenes { Member, admin, all_files, join, with_server }

with scenarios

fn with_key(member: Member, key: Str) -> Member { member.with_header("idempotency-key", key) }

test "a retried upload doesn't replace a colleague's newer work, even after a restart" {
  with_server(() => {
    (ann, bo) = (with_key(join("ann"), "k1"), with_key(join("bo"), "k1"))
    first = ann.with_header("if-none-match", "*").upload("a", "one")
    expect first.status() == 201 and bo.upload("a", "two").status() == 200
    kill()
    start([])

    repeat = ann.with_header("if-none-match", "*").upload("a", "one")
    expect all_files() == ["a=two"]
    expect repeat.status() == 201 and repeat.body == first.body
    expect repeat.header("etag") == first.header("etag")
    for reply in [ann.upload("a", "six"), ann.upload("z", "one")] {
      expect reply.status() == 409 and reply.text_at("error") == "key_reused"
    }

    expect all_files() == ["a=two"] and ann.change_count() == 1
  })
}

type Name = a | b
type Write = upload(path: Name, contents: Name) | rename(from: Name, to: Name) | delete(Name)
data Sent { by: Name, key: Name?, write: Write }

fn send_as(members: [Member], sent: Sent) -> Reply {
  sender = members[Int(sent.by)]
  member = if sent.key is some(key) { with_key(sender, key.name) } else { sender }
  match sent.write {
    :upload(path, contents) => member.upload(path.name, contents.name)
    :rename(from, to) => member.rename(from.name, to.name)
    :delete(path) => member.delete(path.name)
  }
}

fn is_same(repeat: Reply, first: Reply) -> Bool {
  repeat.status() == first.status() and repeat.body == first.body
}

data Saved { sent: Sent, reply: Reply }

// What may have happened to the server by the time that a client retries.
type Meanwhile = nothing | power_failure | full_memory

test "any write is done once under a key, and each time without one" (
  requests: List<Sent>,
  meanwhile: Meanwhile,
) {
  set_time_limit(120s)
  with_server(() => {
    members = [join("ann"), join("bo")]
    var saved = List<Saved>()
    for sent in requests {
      files = all_files()
      reply = send_as(members, sent)
      first = saved.first_where(it => it.sent.by == sent.by and it.sent.key == sent.key)
      if sent.key is not none and first is some(earlier) {
        expect all_files() == files
        if earlier.sent == sent {
          expect is_same(reply, earlier.reply)
        } else {
          expect reply.status() == 409 and reply.text_at("error") == "key_reused"
        }
      } else if reply.status() < 300 {
        saved.push(Saved { sent, reply })
      } else {
        expect sent.write is not :upload(_, _)
        expect reply.text_at("error") is "not_found" | "path_taken"
      }
    }

    match meanwhile {
      :nothing => {}
      :power_failure => {
        power_loss()
        start([])
      }
      :full_memory => runtime.simulate_memory_shortage(true)
    }

    final = all_files()
    for it in saved {
      if it.sent.key is not none { expect is_same(send_as(members, it.sent), it.reply) }
    }

    expect all_files() == final
    expect members[0].change_count() + members[1].change_count() == saved.size
  })
}

test "of two uploads at once under one key, one is saved" {
  contents = ["one", each("one", "six")]
  with_server(() => {
    ann = with_key(join("ann"), "k1")
    statuses =
      simulate(only: [], () => tasks.map_index(2, i => ann.upload("a", contents[i]).status()))
    expect statuses.sorted() == if contents[1] == "one" { [201, 201] } else { [201, 409] }
    expect all_files() == ["a={contents[if statuses[0] == 201 { 0 } else { 1 }]}"]
    expect ann.change_count() == 1 and stored_rows("staged").is_empty()
  })
}

test "repeats that arrive with an upload that freezes its token all get its reply" {
  set_time_limit(120s)
  with_server(() => {
    (ann, script) = (join("ann"), join("script"))
    _ = admin().patch("/limits", `{"max_emptied":0}`)
    _ = ann.upload("a", "one")
    replies =
      simulate(only: [], () => tasks.map_index(12, _ => with_key(script, "k1").upload("a", "")))
    expect replies.all(it => it.status() == 200 and it.body == replies[0].body)
    expect script.change_count() == 1 and with_key(script, "k2").upload("a", "").status() == 423
  })
}

// What a write can use up, so that another like it would be refused.
type UsedUp = limit | condition | disk

test "however soon repeats arrive, they get the reply of a write that leaves no way for another" {
  set_time_limit(5m)
  (used_up, kind) = (each(UsedUp.all), each("upload", "rename", "delete"))
  gap = each(0ms, 150ms, 400ms)
  with_server(() => {
    _ = join("ann").upload("a", "one")
    var script = with_key(join("script"), "k1")
    contents = "x".repeat(if used_up is :disk { 100_000 } else { 1 })
    match used_up {
      :limit => _ = admin().patch("/limits", `{"max_changed":0}`)
      :condition => {
        tag = "\"{admin().get("/files").text_at("items.0.sha256")}\""
        script = script.with_header("if-match", tag)
      }

      // An upload has to leave a MiB free, and twice what the store takes.
      :disk => main_host().edit_disk(disk => { disk.free_bytes = (1 << 20) + 150_000 })
    }

    set_disk_fault(:slow(100ms))
    replies = simulate(only: [], () => tasks.map_index(4, i => {
      wait(gap * i)
      match kind {
        "upload" => script.upload("a", contents)
        "rename" => script.rename("a", "b")
        else => script.delete("a")
      }
    }))

    expect replies[0].status() < 300 and replies.all(it => is_same(it, replies[0]))
    expect script.change_count() == 1 and stored_rows("staged").is_empty()
  })
}

test "whatever fails during an upload, its retry saves it just once" {
  set_time_limit(5m)
  with_server(() => {
    (ann, bo) = (with_key(join("ann"), "k1"), join("bo"))
    first = simulate(() => ann.upload("a", "ann's work"))
    was_saved = bo.upload("a", "two").status() == 200
    if first.end is :status(201) { expect was_saved }
    expect ann.upload("a", "ann's work").status() == if was_saved { 201 } else { 200 }
    expect all_files() == if was_saved { ["a=two"] } else { ["a=ann's work"] }
    expect ann.change_count() == 1

    // Whatever the first try left staged is let go.
    move_clock(1h)
    wait(1m)
    expect stored_rows("staged").is_empty()
  })
}
