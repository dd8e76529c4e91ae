// Opens the file that --log names, unless adding to it would spoil one that the run reads.
import cli
import io
import ./mask { Secrets }
import ./refusal { refusal }
import ./run_log { RunLog }
import ./secret_source { Source }

pub fn open(
  file: cli.File,
  script: cli.File,
  sources: Map<Text, Source>,
  secrets: Secrets,
) -> RunLog {
  {
    if io.is_same_file(file.path(), script.path()) { fail refusal("the log can't be the script") }
    for name, source in sources {
      if source.path() is some(path) and io.is_same_file(file.path(), path) {
        fail refusal("the log can't be the file of the secret {name}")
      }
    }

    RunLog.open(file.path())
  } catch io.Error(e) {
    fail refusal("can't open the log {secrets.mask_name(file.text())}: {e.reason}")
  }
}
