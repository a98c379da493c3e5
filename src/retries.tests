// Writes that are sent again under an idempotency key.
import server/scenarios { kill, start }
import ./scenes { Member, all_files, join, with_server }

with scenarios

fn with_key(member: Member, key: Str) -> Member { member.with_header("idempotency-key", key) }

test "a retried upload doesn't replace a colleague's newer work, even after a restart" {
  with_server(() => {
    (ann, bo) = (with_key(join("ann"), "k1"), with_key(join("bo"), "k1"))
    first = ann.with_header("if-none-match", "*").upload("a", "one")
    expect first.status() == 201 and bo.upload("a", "two").status() == 200
    kill()
    start([])

    repeat = ann.with_header("if-none-match", "*").upload("a", "one")
    expect all_files() == ["a=two"]
    expect repeat.status() == 201 and repeat.body == first.body
    for reply in [ann.upload("a", "six"), ann.upload("z", "one")] {
      expect reply.status() == 409 and reply.text_at("error") == "key_reused"
    }

    expect all_files() == ["a=two"] and ann.change_count() == 1
  })
}
