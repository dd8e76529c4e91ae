// Adds a record of a run to a file, with the secrets masked. Nothing is buffered but what may still
// turn out to be a secret, and the notes that come after that.
import io
import system { FsError }
import unix { FileControl }
import ./error_stream { safe_to_show }
import ./mask { Blotter, Labeler, Secrets }
import ./quote { quoted }

// `offset` is how much output came before the note.
data Note { offset: Int, text: Text }

pub type RunLog {
  // This can only append, so runs that share a log don't write over each other.
  file: io.File,

  // The same file, if it may be read.
  reader: io.File?,
  last_written: u8? = none,
  secrets: Secrets,
  blotter: Blotter,
  labeler: Labeler = Labeler(),

  // How much output has gone into the blotter, and how much has come out.
  output_size: Int = 0,
  settled_size: Int = 0,
  waiting_notes: Deque<Note> = Deque(),

  // Why a write failed. That mustn't stop the run, so it's kept for the end.
  failure: FsError? = none,
}

pub fn RunLog.open(path: Path, secrets: Secrets) -> RunLog {
  // Just opening a pipe or a device could block, or have effects of its own.
  if io.stat(path) is some(stat) and stat.kind is not :file {
    fail io.error(path, if stat.kind is :folder { :is_folder } else { :not_file })
  }

  file = match FileControl.open_append(:path(path), 0o666) {
    :ok(handle) => io.File.of(handle, "the log")
    :failed(cause) => fail io.error(path, cause)
  }

  reader: io.File? = io.open(path) catch io.Error { reason: :denied, .. } { none }
  RunLog { file, reader, secrets, blotter: Blotter(secrets) }
}

pub fn RunLog.add_output(edit self, text: [u8]) {
  @output_size += text.size
  @write_output(@blotter.add(text))
}

pub fn RunLog.add_note(edit self, line: Int, keys: [u8]) {
  // Masking has to come first, since quoting can change how a secret is spelled.
  text = "[line {line} typed {quoted(@secrets.mask(keys))}]"
  @waiting_notes.push_back(Note { offset: @output_size, text })
  @write_output([])
}

// Stopping the command may cut a secret short, and what it prints next mustn't uncover that start.
pub fn RunLog.mark_cut(edit self) { @blotter.mark_cut() }

// `report` is none if the run succeeded. Returns why a write failed, if any did.
pub fn RunLog.finish(take self, report: Str?) -> FsError? {
  @write_output(@blotter.rest())
  @write_line(safe_to_show(report else "[done]"))
  (take @file).close() catch e { return @failure else e.reason }
  @failure
}

// Writes the next of the output, with each note that's due in its place.
fn RunLog.write_output(edit self, blotted: [u8]) {
  var start = 0
  while @waiting_notes.first()?.offset is some(offset) and offset <= @settled_size + blotted.size {
    note = @waiting_notes.pop_front() else panic("there's a first note")
    end = offset - @settled_size
    @write(@labeler.add(blotted[start..end]))
    @write_line(note.text)
    start = end

    // A secret after the note needs a label of its own.
    @labeler = Labeler()
  }

  @write(@labeler.add(blotted[start..]))
  @settled_size += blotted.size
}

fn RunLog.write_line(edit self, line: Str) {
  @write(if @last_byte() is none | some('\n') { "{line}\n" } else { "\n{line}\n" })
}

// The file knows best, since another run may have left a line unfinished.
fn RunLog.last_byte(self) -> u8? {
  reader = @reader else return @last_written
  (reader.read_exact(max(reader.size() - 1, 0), 1)?.first()) catch _ { @last_written }
}

fn RunLog.write(edit self, bytes: [u8]) {
  if bytes.is_empty() or @failure is not none { return }
  if FileControl.append(@file.handle, bytes) is :failed(cause) { @failure = cause }
  @last_written = bytes.last()
}
