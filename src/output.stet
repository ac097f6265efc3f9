// Standard output that can run ahead of its reader.
//
// One task makes the output, and another writes it. Gathering it first would be simpler, but then
// `head` or a pager would wait many seconds for the start of a window that's slow to print.
import io
import queue { Queue, Request, Response }
import tasks

const max_unread_bytes = 16 << 20
const chunk_bytes = 16 << 10

// Prints all that `fill` adds, even if it then fails. It can add `max_unread_bytes` without waiting
// for the reader, so up to that it always finishes, and lets go of any lock that it took.
pub fn print<E>(fill: fn(fn([u8]) fails io.Error) fails E | io.Error) {
  _ = Queue<List<u8>>.new(max_unread_bytes / chunk_bytes)
    .with_handle(unread => tasks.all(() => make_chunks(unread, fill), () => write_chunks(unread)))
}

// Every chunk but the last is full, which makes the queue's limit one on bytes.
fn make_chunks<E>(
  unread: fn(take Request<List<u8>>) -> Response<List<u8>>,
  fill: fn(fn([u8]) fails io.Error) fails E | io.Error,
) {
  var chunk = List<u8>()
  fill(bytes => {
    var rest = bytes
    while chunk.size + rest.size >= chunk_bytes {
      room = chunk_bytes - chunk.size
      chunk.extend(rest[..room])
      rest = rest[room..]

      // Only a failed write cancels this task, and that's the failure that `print` passes on.
      is_wanted = queue.put(unread, replace(edit chunk, [])) and tasks.yield_now()
      if not is_wanted { fail io.error("standard output", :canceled) }
    }

    chunk.extend(rest)
  }) catch failure {
    finish(unread, chunk)
    fail failure
  }

  finish(unread, chunk)
}

fn finish(unread: fn(take Request<List<u8>>) -> Response<List<u8>>, take last_chunk: List<u8>) {
  _ = queue.put(unread, last_chunk)
  queue.close(unread)
}

// If a failure of `fill` canceled this, the output could stop in the middle of a value.
fn write_chunks(unread: fn(take Request<List<u8>>) -> Response<List<u8>>) {
  tasks.uncanceled(forever, () => while queue.pop(unread) is :ok(chunk) { io.write_stdout(chunk) })
}
