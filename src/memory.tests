import server/saved_state
import ./expiry
import ./history
import ./samples { state_with_tokens, version }

fn room_for(bytes: Int) -> Room { Room { share: bytes, is_short: false } }

test "the share is full while the history overfills it, and not once that has expired" {
  var state = state_with_tokens(["ann"]), tx = saved_state.fake_tx("ann", Moment.epoch())
  for _ in 0..10 {
    history.change_file(edit state, edit tx, "file", version("a", ""))
  }

  check_room(state, tx.now, room_for(20_000))
  expect check_room(state, tx.now, room_for(15_000)) fails error.Error { status: 507, .. }

  var job = saved_state.fake_tx("", Moment.epoch() + 24h * 30)
  expiry.sweep(edit state, edit job, "ann", 1000)
  check_room(state, job.now, room_for(2000))
  expect check_room(state, job.now, room_for(1000)) fails error.Error { status: 507, .. }
}

test "a kept reply counts for its day, and at most an hour more" {
  var state = State {}
  saved_at = Moment.epoch() + each(0m, 1ms, 59m)
  for _ in 0..2 { count_reply(edit state, saved_at, http.empty(204)) }
  expect bytes_used(state, saved_at + 24h) == 2 * bytes_per_reply
  expect bytes_used(state, saved_at + 25h) == 0

  count_reply(edit state, saved_at + 25h, http.empty(204))
  expect state.reply_bytes.size() == 1
}
