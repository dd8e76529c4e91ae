// Adds a record of a run to a file. It's given blotted output and masked answers, and buffers
// nothing but the notes that come after output that's still held back.
import io
import system { FsError }
import unix { FileControl }
import ./error_stream { safe_to_show }
import ./mask { Labeler }
import ./quote { quoted }

// `offset` is how much output came before the note.
data Note { offset: Int, text: Text }

pub type RunLog {
  // This can only append, so runs that share a log don't write over each other.
  file: io.File,

  // The same file, if it may be read.
  reader: io.File?,
  last_written: u8? = none,
  labeler: Labeler = Labeler(),

  // How much output has been added.
  output_size: Int = 0,
  waiting_notes: Deque<Note> = Deque(),

  // Why a write failed. That mustn't stop the run, so it's kept for the end.
  failure: FsError? = none,
}

pub fn RunLog.open(path: Path) -> RunLog {
  // Just opening a pipe or a device could block, or have effects of its own.
  if io.stat(path) is some(stat) and stat.kind is not :file {
    fail io.error(path, if stat.kind is :folder { :is_folder } else { :not_file })
  }

  file = match FileControl.open_append(:path(path), 0o666) {
    :ok(handle) => io.File.of(handle, "the log")
    :failed(cause) => fail io.error(path, cause)
  }

  reader: io.File? = io.open(path) catch io.Error { reason: :denied, .. } { none }
  RunLog { file, reader }
}

// Writes the next of the output, with each note that's due in its place.
pub fn RunLog.add_output(edit self, blotted: [u8]) {
  var start = 0
  while @waiting_notes.first()?.offset is some(offset) and offset <= @output_size + blotted.size {
    note = @waiting_notes.pop_front() else panic("there's a first note")
    end = offset - @output_size
    @write(@labeler.add(blotted[start..end]))
    @write_line(note.text)
    start = end

    // A secret after the note needs a label of its own.
    @labeler = Labeler()
  }

  @write(@labeler.add(blotted[start..]))
  @output_size += blotted.size
}

// The note has to wait for the `held_size` bytes of output that came before it, but aren't here
// yet.
pub fn RunLog.add_note(edit self, line: Int, masked_keys: [u8], held_size: Size = 0) {
  text = "[line {line} typed {quoted(masked_keys)}]"
  @waiting_notes.push_back(Note { offset: @output_size + held_size, text })
  @add_output([])
}

// `report` is none if the run succeeded. Returns why a write failed, if any did.
pub fn RunLog.finish(take self, report: Str?) -> FsError? {
  @write_line(safe_to_show(report else "[done]"))
  (take @file).close() catch e { return @failure else e.reason }
  @failure
}

fn RunLog.write_line(edit self, line: Str) {
  @write(if @last_byte() is none | some('\n') { "{line}\n" } else { "\n{line}\n" })
}

// The file knows best, since another run may have left a line unfinished.
fn RunLog.last_byte(self) -> u8? {
  reader = @reader else return @last_written
  (reader.read_exact(max(reader.size() - 1, 0), 1)?.first()) catch _ { @last_written }
}

fn RunLog.write(edit self, bytes: [u8]) {
  if bytes.is_empty() or @failure is not none { return }
  if FileControl.append(@file.handle, bytes) is :failed(cause) { @failure = cause }
  @last_written = bytes.last()
}
