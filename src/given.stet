// Gets the values of a script's inputs and secrets from the command line, and refuses wrong ones.
import cli
import system
import ./refusal { refusal }
import ./script { Deadline }
import ./secret_source { Source }
import ./template { Values }

pub spec fn are_plain_keys(values: Values) -> Bool {
  every _, value in values {
    every key in value { key == '\t' or (key >= ' ' and key != 0x7f) }
  }
}

pub fn input_values(declared: [Text], inputs: [(Text, Text)]) -> Values {
  claim if succeeds { are_plain_keys(result) }

  var values = Values()
  for (name, value) in inputs {
    if not declared.has(name) { fail refusal("the script has no input named {name}") }
    if values.has(name) { fail refusal("{name} is set twice") }
    keys = system.raw_name_bytes(value)
    refuse_control_keys(name, keys)
    values[name] = keys
  }

  for name in declared {
    if not values.has(name) { fail refusal("the script needs --set {name}=VALUE") }
  }

  values
}

// The message leaves the value out, since it may be a password.
fn refuse_control_keys(name: Str, keys: [u8]) {
  if keys.any(key => key is 0x00..=0x08 | 0x0a..=0x1f | 0x7f) {
    fail refusal("the value of {name} has a line break or another control character")
  }
}

// Checks every name, but reads no secret yet.
pub fn secret_sources(
  declared: [Text],
  inputs: [(Text, Text)],
  files: [(Text, cli.Setting)],
  variables: [(Text, cli.Setting)],
) -> Map<Text, Source> {
  for (name, _) in inputs {
    if declared.has(name) { fail refusal("{name} is a secret, so --set can't give it") }
  }

  named = files.map(((name, file)) => (name, Source.file(file)))
    + variables.map(((name, variable)) => (name, Source.variable(variable)))
  var sources = Map<Text, Source>()
  for (name, source) in named {
    if not declared.has(name) { fail refusal("the script has no secret named {name}") }
    if sources.has(name) { fail refusal("the secret {name} is given twice") }
    sources[name] = source
  }

  if declared.first_where(name => not sources.has(name)) is some(missing) {
    fail refusal("the script needs --secret {missing}=FILE or --secret-env {missing}=VARIABLE")
  }

  sources
}

pub fn secret_values(sources: Map<Text, Source>, deadline: Deadline) -> Values {
  claim if succeeds { are_plain_keys(result) }

  var values = Values()
  for name, source in sources {
    keys = source.read(deadline) catch e { fail refusal("the secret {name} {e.why}") }
    refuse_control_keys(name, keys)
    values[name] = keys
  }

  values
}
