// These call every route, including any that's added later, in two worlds that differ only in what
// was displaced. A member has to be sent the same bytes in both.
import server/scenarios { Reply, anonymous }
import server/two_worlds
import ./scenes { Member, admin, apply_from, join, with_server }

with scenarios

type Fate = overwritten | deleted | reversed

// Has Ann save these contents, which are then displaced.
fn save_and_displace(ann: Member, bo: Member, contents: Str, fate: Fate) -> Reply {
  _ = ann.upload("plans", contents)
  match fate {
    :overwritten => bo.upload("plans", "public")
    :deleted => bo.delete("plans")
    :reversed => apply_from(ann.freeze(), Moment.epoch())
  }
}

test "no reply to a member depends on displaced contents" {
  set_time_limit(5m)
  fate = each(Fate.all)
  two_worlds.run(with_server, worlds => {
    (ann, bo, cy) = (join("ann"), join("bo"), join("cy"))
    _ = cy.upload("notes", "public")
    _ = worlds.secretly_either(
      owner: admin(),
      outsiders: [bo.client, cy.client, anonymous()],
      () => save_and_displace(ann, bo, "the first secret", fate),
      () => save_and_displace(ann, bo, "another one, which is longer", fate),
    )

    worlds.also_get(["/files/plans", "/files?prefix=p&limit=1", "/changes/3/displaced"])

    // Guessing the contents, or reusing their path, tells nothing either.
    _ = cy.upload("guess", "the first secret")
    _ = cy.rename("guess", "plans")
    _ = cy.upload("plans", "the first secret")
    _ = cy.delete("plans")
    _ = cy.delete("plans")
  })
}
