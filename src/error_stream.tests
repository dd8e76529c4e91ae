import exec { FakeExec, FakeStreams, Scripts }
import sim

expect safe_to_show("é\t\u{1b}[1;31ma\n") == "é\t\u{1b}[1;31ma\n"
expect safe_to_show("\u{1b}[2J\u{9b}\r\u{202e}\u{1b}[") == `\x1b[2J\xc2\x9b\x0d\xe2\x80\xae\x1b[`

const page_size = 4096

// A reader that takes as many bytes as it has room for. Like a full pipe, it then still takes what
// a write has beyond whole pages, if that fits in the `page_room` that's left in its last page.
type Reader { room: Int = 0, page_room: Int = 0, taken: List<u8> = [] }

Reader is Net {
  forward listen, listen_as, accept, connect, connect_public, read, write, write_pieces
  forward write_counted, read_some, peek, wait_for_any, wait_for_close, bytes_written
  forward unacked_bytes, peer_key, cancel_on_close, shutdown, cancel_holder, close, reset_on_close
  forward is_open, keep_open, attach_to_task

  fn write_some(edit self, _connection: net.Conn, bytes: [u8]) -> Net.write_some {
    var count = min(@room, bytes.size)
    @room -= count
    if count == 0 and bytes.size % page_size <= @page_room {
      count = bytes.size % page_size
      @page_room -= count
    }

    @taken.extend(bytes[..count])
    :sent(count)
  }
}

with Exec, Scripts = FakeExec.new(), Net = FakeStreams.new()

// The fake has no standard error to open, but the Reader answers for any connection.
fn open_stream() -> ErrorStream {
  Exec.register("reader", exec.Script {})
  options = exec.Start { input: :terminal, output: :terminal, error: :terminal }
  :started(child) =
    exec.start(exec.any_program("reader", []), options) else panic("it's registered")
  ErrorStream(Exec.stream(child, :input))
}

// Returns how long that took.
fn show(edit stream: ErrorStream, text: Str, deadline: Duration) -> Duration {
  start = Clock.monotonic()
  stream.add(text)
  stream.flush(start + deadline)
  Clock.monotonic() - start
}

test "a stalled reader is waited for once, and never past the deadline" with Net = Reader {} {
  sim.set_max_delay(0ms)
  var stream = open_stream()
  expect show(edit stream, "a", 500ms) == 500ms
  expect show(edit stream, "b", 1m) == 1500ms
  expect show(edit stream, "c", 1m) == 0s

  Net.room = 99
  _ = show(edit stream, "d", 1m)
  expect Net.taken == "abcd".bytes
}

test "room in a full pipe's last page doesn't pass for a reader" with Net = Reader {} {
  sim.set_max_delay(0ms)
  Net.page_room = 1000
  var stream = open_stream()
  first = "a".repeat(each(1001, page_size - 1, page_size, page_size + 1))
  expect show(edit stream, first, 1m) == 2s

  more = "b".repeat(each(1, 999, page_size + 1))
  for _ in 0..20 { expect show(edit stream, more, 1m) == 0s }

  // Once the reader does take something, it's waited for again, and it has missed nothing.
  Net.room = 1
  expect show(edit stream, "c", 1m) == 2s
  Net.room = max_unsent_size
  _ = show(edit stream, "d", 1m)
  expect Net.taken == "{first}{more.repeat(20)}cd".bytes
}

test "a reader that falls far behind is told what it missed" with Net = Reader {} {
  var stream = open_stream()
  kept = "a".repeat(max_unsent_size)
  for text in [kept, "bb", "ccc"] { _ = show(edit stream, text, 1m) }
  Net.room = 2 * max_unsent_size
  _ = show(edit stream, "", 1m)
  _ = show(edit stream, "d", 1m)
  expect Net.taken == "{kept}\n[parley: 5 bytes not shown]\nd".bytes
}
