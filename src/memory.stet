// Shares the broker's memory between the kept reads and the connections.
import server/listener

// The shortest line has 17 bytes, and 24 more on the tape, and the allocator brings that to three
// times its size. The rest is headroom, since changes are refused once memory is three quarters
// full.
const memory_per_kept_byte = 5

// The machine and one laboratory.
const min_connections = 2

// Returns options with few enough connections to leave room for `keep_bytes`, or none if that's
// fewer than two.
pub fn leave_room(options: listener.Options, keep_bytes: Size, limit: Int) -> listener.Options? {
  if keep_bytes == 0 { return options }

  // A listener also counts on only half of the memory for its connections.
  connections = (limit - memory_per_kept_byte * keep_bytes) / (2 * options.memory_per_connection)
  if connections < min_connections { return none }
  listener.Options { ..options, max_connections: connections }
}
