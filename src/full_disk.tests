// Reversals on a disk that's completely full, where only the store's reserve is left.
import tasks
import server/scenarios { main_host, wait }
import ./scenes { Member, admin, all_files, apply_from, join, outline, thaw_incident, with_server }

with scenarios

// README.md promises this many restores, of files whose paths are no longer than this.
const promised_files = 250
const short_path_bytes = 100

// Leaves no room on the disk, or in what the journal has already taken of it. That takes a file,
// which `other_files` leaves out.
fn fill_disk(member: Member) {
  _ = member.upload("padding", "x")
  main_host().edit_disk(disk => { disk.free_bytes = 0 })
  var from = "padding", to = "padding.moved"
  while member.rename(from, to).status() == 200 { swap(edit from, edit to) }
  expect member.rename(from, to).status() == 507 and member.upload(to, "x").status() == 507
  expect member.delete(from).status() == 507
}

fn other_files() -> List<Text> { all_files().filter(it => not it.starts_with("padding")) }

fn make_room() {
  main_host().edit_disk(disk => { disk.free_bytes = 1 << 30 })
}

// How many of the files that begin with f hold "good", and how many hold "bad".
fn good_and_bad() -> (Int, Int) {
  listed = admin().get("/files?prefix=f&limit=1000").body
  (listed.count(`"size":4,`), listed.count(`"size":3,`))
}

// Runs a scene in which Ann has overwritten this many of Bo's files, and the disk has then filled.
// The scene is given her incident, and Bo.
fn with_damage(count: Int, scene: fn(Text, Member)) {
  with_server(() => {
    (ann, bo) = (join("ann"), join("bo"))
    for _ in 0..10 { _ = join("idle") }
    _ = admin().patch("/limits", `{"max_overwritten":2000}`)
    paths = List.filled_by(count, i => "f{i}-".pad_end(short_path_bytes, 'x'))
    for path in paths { _ = bo.upload(path, "good") }
    for path in paths { _ = ann.upload(path, "bad") }
    fill_disk(bo)
    frozen = ann.try_freeze()
    expect frozen.status() == 201
    scene(frozen.text_at("id"), bo)
  })
}

test "on a full disk, a runaway can still be frozen, and a little damage reversed" {
  with_server(() => {
    (ann, bo) = (join("ann"), join("bo"))
    _ = bo.upload("a", "a")
    _ = ann.upload("a", "rubbish")
    fill_disk(bo)
    expect ann.upload("b", "more").status() == 507
    expect ann.rename("a", "b").status() == 507

    incident = ann.freeze()
    expect outline(apply_from(incident, Moment.epoch())) == ["a>a"]
    expect other_files() == ["a=a"]
    expect thaw_incident(incident).status() == 200 and ann.try_freeze().status() == 200
  })
}

test "on a full disk, a reversal restores as many files as are promised" {
  set_time_limit(120s)
  count = each(2, promised_files)
  with_damage(count, (incident, _) => {
    report = apply_from(incident, Moment.epoch())
    expect report.status() == 200 and report.int_at("restores.size") == count
    expect good_and_bad() == (count, 0)
  })
}

test "on a full disk, a larger reversal restores that many too, and a repeat does the rest" {
  set_time_limit(5m)
  with_damage(1000, (incident, bo) => {
    refused = apply_from(incident, Moment.epoch())
    expect refused.status() == 507 and refused.text_at("error") == "full"
    (good, bad) = good_and_bad()
    expect good >= promised_files and good + bad == 1000

    // The restores haven't used up what another freeze needs.
    expect bo.try_freeze().status() == 201

    make_room()
    expect apply_from(incident, Moment.epoch()).int_at("restores.size") == bad
    expect good_and_bad() == (1000, 0)
  })
}

test "on a full disk, the restores stand and a repeat makes the copies" {
  set_time_limit(120s)
  with_server(() => {
    (ann, bo, script) = (join("ann"), join("bo"), join("script"))
    _ = admin().patch("/limits", `{"max_deleted":1000}`)
    for number in 0..250 {
      path = number.zero_pad(1000)
      _ = ann.upload(path, "one")
      _ = script.upload(path, "bad")
      _ = bo.delete(path)
    }

    _ = script.upload("junk", "junk")
    incident = script.freeze()
    fill_disk(bo)
    expect apply_from(incident, Moment.epoch(), "&recover_into=saved").status() == 507
    expect other_files().is_empty()
    make_room()
    expect apply_from(incident, Moment.epoch(), "&recover_into=saved").status() == 200
    expect admin().get("/files?prefix=saved/&limit=1000").int_at("items.size") == 250
    expect admin().get("/files?limit=1000").int_at("items.size") == 251  // with the padding
  })
}

// The reserve may be too small for the last two, whose restores are larger.
type Deed = create | overwrite | rename | delete | overwrite_long_path | trade_paths
type Deeds = List<Deed> where it.size <= 12

// Has Bo save what this deed needs, and then has Ann do it. Each file's path begins with `path`.
fn do_damage(ann: Member, bo: Member, deed: Deed, path: Str) {
  own: Text = if deed is :overwrite_long_path { path.pad_end(1024, 'x') } else { path }
  if deed is not :create { _ = bo.upload(own, "good") }
  match deed {
    :create | :overwrite | :overwrite_long_path => _ = ann.upload(own, "bad")
    :rename => _ = ann.rename(own, "{path}locked")
    :delete => _ = ann.delete(own)
    :trade_paths => {
      _ = bo.upload("{path}other", "fine")
      for (from, to) in [("", "spare"), ("other", ""), ("spare", "other")] {
        _ = ann.rename("{path}{from}", "{path}{to}")
      }
    }
  }
}

fn undamaged(deed: Deed, path: Str) -> List<Text> {
  match deed {
    :create => []
    :overwrite | :rename | :delete => ["{path}=good"]
    :overwrite_long_path => ["{path.pad_end(1024, 'x')}=good"]
    :trade_paths => ["{path}=good", "{path}other=fine"]
  }
}

test "on a full disk, every small restore is made, whatever comes before it" (deeds: Deeds) {
  set_time_limit(120s)
  with_server(() => {
    (ann, bo) = (join("ann"), join("bo"))
    for at, deed in deeds { do_damage(ann, bo, deed, "{at}-") }
    fill_disk(bo)
    damaged = all_files()
    incident = ann.freeze()
    status = apply_from(incident, Moment.epoch()).status()

    var is_finished = true
    files = all_files()
    for at, deed in deeds {
      path = "{at}-"
      left = files.filter(it => it.starts_with(path))
      if left == undamaged(deed, path) { continue }
      expect deed is :overwrite_long_path | :trade_paths
      expect left == damaged.filter(it => it.starts_with(path))
      is_finished = false
    }

    expect status == if is_finished { 200 } else { 507 }
    make_room()
    expect apply_from(incident, Moment.epoch()).status() == 200
    restored = all_files()
    for at, deed in deeds {
      expect restored.filter(it => it.starts_with("{at}-")) == undamaged(deed, "{at}-")
    }
  })
}

test "the room for those restores is still there after weeks on a full disk" {
  set_time_limit(120s)
  with_damage(promised_files, (incident, _) => {
    wait(24h * 20)
    expect apply_from(incident, Moment.epoch()).status() == 200
    expect good_and_bad() == (promised_files, 0)
  })
}

test "on a full disk, history still expires on time" {
  with_server(() => {
    ann = join("ann")
    _ = admin().patch("/limits", `{"retention_days":1}`)
    _ = ann.upload("a", "one")
    _ = ann.delete("a")
    fill_disk(join("bo"))
    wait(23h)
    expect ann.change_count() == 2
    wait(2h)
    expect ann.change_count() == 0
  })
}

test "on a full disk, two reversals at once restore each file once" {
  with_damage(3, (incident, _) => {
    reports =
      simulate(only: [], () => tasks.map_index(2, _ => apply_from(incident, Moment.epoch())))
    expect reports.sum(it => it.int_at("restores.size")) == 3 and good_and_bad() == (3, 0)
  })
}
