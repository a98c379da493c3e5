// Runs full_memory.stet's checks with idempotency keys, whose replies take memory too. Together the
// two would take over a minute.
import ./full_memory

fn main() { full_memory.try_each_deed(has_key: true) }
