// When the leader of a terminal's session exits, Linux sends SIGHUP to the foreground group. So the
// command isn't the leader. A *holder* is, which runs the command as a job, as a shell would.
import exec
import net
import sockets
import system { Setting }
import tasks
import unix { Process, ProcessControl }

pub type Ending = exited(Int) | killed(Int)
pub type StartError = not_runnable | failed(system.FsError)

fn StartError.encoded(self) -> Text {
  if self is :failed(cause) { cause.name } else { "not_runnable" }
}

fn decode_error(message: Str) -> StartError {
  if system.FsError.from_name(message) is some(cause) { :failed(cause) } else { :not_runnable }
}

// A helper is another copy of this program, which is told its role by the name that it's given.
// The launcher turns into the command, and the sink keeps the terminal open after the run.
pub table Role | program_name: Literal {
  holder       | "parley: holder"
  launcher     | "parley: launcher"
  sink         | "parley: sink"
}

pub const this_program = "/proc/self/exe"

// This is as long as `exec.start` waits.
const start_timeout = 30s

// How long whatever gets a stop's SIGTERM has to clean up.
pub const grace_period = 2s

// How long a process gets to handle Ctrl-Z, before it's continued.
const suspension_time = 50ms

// A holder's descriptor 3 is a pipe for a StartError, which is closed once the command has started.
// Its descriptor 4 is a pipe for the number of the signal that killed the command.
pub type Holder {
  child: exec.Child,
  fatal_signal: net.Conn,
  pub readonly terminal: net.ConnId,

  // These take the withheld variables out of a helper's environment.
  unsets: List<exec.EnvVar>,
}

// Returns once the command is running, on a terminal of its own.
pub fn Holder.start(words: [Text], withheld_variables: [Setting]) -> Holder {
  // `unset` only takes a name that's written in the source, so the operator's is put in afterward.
  unsets = withheld_variables.map(name => exec.EnvVar { ..exec.unset("NAME"), name })
  (start_error, error_writer) = open_pipe()
  (fatal_signal, signal_writer) = open_pipe()
  child = start_helper(:holder, words, exec.Start {
    input: :terminal,
    output: :terminal,
    error: :terminal,
    extra_fds: [error_writer.id(), signal_writer.id()],
    rows: 24,
    columns: 80,

    // Stopping an installer stops all that it started, but one that finishes may leave a service.
    group: :tree_until_exit,

    // Nothing here moves a cursor or answers a terminal's queries.
    settings: [exec.EnvVar { name: "TERM", value: "dumb" }] + unsets,
  })

  Net.close(error_writer)
  var message = List<u8>()
  if tasks.limit_waits(start_timeout, () => Net.read(start_error, edit message, 4096))
      is :timed_out {
    fail StartError.failed(:busy)
  }

  if not message.is_empty() { fail decode_error(message.utf8_lossy()) }

  terminal = Exec.stream(child, :input) else panic("the input is a terminal")
  Holder { child, fatal_signal, terminal, unsets }
}

fn open_pipe() -> (net.Conn, net.Conn) {
  match Exec.pipe() {
    :ok(reader, writer) => (reader, writer)
    :failed(cause) => fail StartError.failed(cause)
  }
}

fn start_helper(role: Role, words: [Text], options: exec.Start) -> exec.Child {
  command = exec.any_program(this_program, words)
  match exec.start(command, exec.Start { ..options, argv0: "{role.program_name}" }) {
    :started(child) => child
    :not_runnable => fail StartError.not_runnable
    :failed(cause) => fail StartError.failed(cause)
  }
}

// Returns how the command ended, or none if the wait is canceled first.
pub fn Holder.wait_for_end(self) -> Ending? {
  match exec.wait_for_end(@child) {
    :exited(code) => :exited(code)
    :killed(own_signal) => {
      var digits = List<u8>()
      _ = Net.read_some(@fatal_signal, edit digits, 4096)
      :killed(digits.to_int() else own_signal)
    }
    :timed_out => none
    :gone => panic("nothing else waits for the holder")
  }
}

// Whether the command's process has gone, even if some of its output is still to come.
pub fn Holder.has_ended(self) -> Bool { Exec.has_ended(@child) }

// Undoes a Ctrl-Z. The holder sees for itself if the command is suspended, but not if its child is.
pub fn Holder.resume(self) { _ = Exec.signal(@child, :cont, group: false) }

// Asks the command and all that it started to exit, and kills what's left after the grace period.
pub fn Holder.stop(self) {
  // The holder is told first, or it could take the job's end for one that came by itself.
  _ = Exec.signal(@child, :term, group: false)
  _ = exec.stop(@child, :term, grace_period)
}

// Keeps the terminal open for as long as a service has it, or that service's writes would fail.
pub fn Holder.leave_sink(self) {
  _ = exec.start_detached(exec.any_program(this_program), exec.Start {
    extra_fds: [@terminal],
    group: :new_session,
    settings: @unsets,
    argv0: "{Role.sink.program_name}",
  })
}

// The rest runs in the helpers.

pub fn own_role() -> Role? {
  :ok(name) = Process.program_name() else return none
  Role.all.first_where(role => role.program_name == name)
}

// Returns the helper's exit code.
pub fn play_role(role: Role) -> u8 {
  words = Env.args().map(word => "{word}")
  :ok(connection) = Exec.inherited("3") else panic("a helper is given a descriptor 3")
  match role {
    :holder => hold(words, connection)
    :launcher => launch(words)
    :sink => discard_until_closed(connection)
  } catch error {
    _ = Net.write(connection, error.encoded())
    1
  }
}

fn hold(words: [Text], start_error: net.Conn) -> u8 {
  terminal = own_terminal()

  // This is how the holder knows what's left of a job whose first process has gone.
  if Exec.adopt_orphans() is :failed(cause) { fail StartError.failed(cause) }

  sockets.receive_signals([:term], stops => sockets.receive_signals([:cont, :chld], events => {
    job = start_helper(:launcher, words, exec.Start {
      input: :inherit,
      output: :inherit,
      error: :inherit,
      extra_fds: [start_error.id()],
      group: :new_group,
    })

    Net.close(start_error)
    ending = tasks.cancel_when(
      () => wait_for_job(job, terminal),
      () => {
        while events.next() is some(signal) {
          if signal is :cont { continue_job(job) } else { _ = reap_orphans() }
        }
      },
    )

    // A stop sends SIGTERM to all that the job started too. The holder has to stay while they clean
    // up, since its exit would take their terminal away, and send them SIGHUP. The stop kills it
    // in time, so the limit is only for a SIGTERM from elsewhere.
    is_stopping = stops.next(wait: 0s) is not none
    if is_stopping {
      tasks.limit_waits(2 * grace_period, () => {
        while has_orphans() and events.next() is not none {}
      })
    }

    match ending {
      :exited(code) => {
        // This is what spares the job's services: SIGHUP now goes to the holder's own group.
        if not is_stopping { _ = Exec.reclaim_foreground(terminal) }
        u8(code)
      }
      :killed(signal) => die_with_job(signal)
    }
  }))
}

// Returns whether there were any that had exited.
fn reap_orphans() -> Bool {
  var has_reaped = false
  while Exec.reap() is :exited(_, _) | :killed(_, _) { has_reaped = true }
  has_reaped
}

// One that exits during the look may leave another, so that takes a second look.
fn has_orphans() -> Bool {
  loop {
    if Exec.adopted() is not :ok([]) { return true }
    if not reap_orphans() { return false }
  }
}

fn own_terminal() -> net.ConnId {
  match Exec.standard_stream(:input) {
    :ok(terminal) => terminal
    :failed(cause) => fail StartError.failed(cause)
  }
}

// Nobody can type `fg`, so a job that the terminal suspends is continued.
fn wait_for_job(job: exec.Child, terminal: net.Conn) -> Ending {
  loop {
    match Exec.wait(job) {
      :exited(code) => return :exited(code)
      :killed(signal) => return :killed(signal)
      :stopped(signal) => if signal != unix.SignalKind.stop.number {
        _ = Exec.set_foreground(terminal, job)
        continue_job(job)
      }
      else => panic("nothing else waits for the job, or cancels the wait")
    }
  }
}

fn continue_job(job: exec.Child) {
  _ = tasks.sleep(suspension_time)
  _ = Exec.signal(job, :cont, group: true)
}

// Only a holder that's killed takes the job's descendants with it. SIGKILL leaves no core file.
fn die_with_job(signal: Int) -> never {
  if Exec.inherited("4") is :ok(pipe) { _ = Net.write(pipe, "{signal}") }
  _ = ProcessControl.signal(Process.pid(), :kill)
  panic("nothing survives SIGKILL")
}

// The holder could only hand over the terminal once the command had started, which may be too late.
fn launch(words: [Text]) -> never {
  if Exec.reclaim_foreground(own_terminal()) is :failed(cause) { fail StartError.failed(cause) }
  if words[0].is_empty() { fail StartError.not_runnable }
  command = exec.any_program(words[0], words[1..])

  // `replace` says :invalid both for a bad path, and for a file that isn't a program.
  exec.check_exists(command) catch cause { fail StartError.failed(cause) }
  cause = exec.replace(command)
  fail if cause is :invalid { StartError.not_runnable } else { StartError.failed(cause) }
}

fn discard_until_closed(terminal: net.Conn) -> u8 {
  var output = List<u8>()
  while Net.read(terminal, edit output, 65_536) is :ok(_) { output.clear() }
  0
}
