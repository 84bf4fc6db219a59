// The checks that keep a run from damaging its own files. This is a part of main, since no other
// module may look at files.

part of main

// The files that a command names. With no `out`, its output is printed.
data Files { inputs: List<cli.File?>, out: cli.File? = none, doubts: cli.File? = none }

// Stops the run if anything that it writes would go into an input, or into its other output.
fn Files.check(self) {
  // This comes first, since each of the others may have a message to give.
  check_standard_error_is_none_of(@inputs)

  others = @inputs + [@doubts]
  if @out is none { check_standard_output_is_none_of(others) }
  check_named_output_is_none_of(@out, others)
  check_named_output_is_none_of(@doubts, @inputs)
  check_new_outputs_differ(@out, @doubts)
}

fn check_standard_error_is_none_of(files: [cli.File?]) {
  claim if succeeds {
    every named in files {
      if named is some(file) { is_standard_error(file) returned false }
    }
  }

  for named in files {
    if named is some(file) and is_standard_error(file) { fail SilentStop {} }
  }
}

// The shell may have sent the output to one of the run's files, as `>> FILE` does.
fn check_standard_output_is_none_of(files: [cli.File?]) {
  for named in files {
    if named is some(file) and is_redirected("/dev/stdout", file) {
      fail Stop { message: "printing would overwrite {file}" }
    }
  }
}

fn check_named_output_is_none_of(output: cli.File?, files: [cli.File?]) {
  claim if succeeds and output is some(written) {
    every named in files {
      if named is some(file) { io.is_same_file(file.path(), written.path()) returned false }
    }
  }

  written = output else return
  for named in files {
    if named is some(file)
        and ("{file}" == "{written}" or io.is_same_file(file.path(), written.path())) {
      fail would_overwrite(written, file)
    }
  }
}

// `is_same_file` can't see that two outputs are one file if it doesn't exist yet.
fn check_new_outputs_differ(out: cli.File?, doubts: cli.File?) {
  (some(first), some(second)) = (out, doubts) else return
  if io.stat(first.path()) is not none or io.stat(second.path()) is not none { return }
  created = file_details.resolve_link(first.path())
  other = file_details.resolve_link(second.path())
  if io.is_within(created, other) and io.is_within(other, created) {
    fail would_overwrite(first, second)
  }
}

// This is for when `exported` has no records, which is also how an export that failed upstream in a
// pipe looks.
fn check_output_has_nothing_to_lose(out: cli.File?, exported: cli.File) {
  file = out else return
  if io.stat(file.path()) is some(stat) and stat.kind == :file and stat.size > 0 {
    fail Stop { message: "{exported} has no records, so {file} is left as it is" }
  }
}

// Only a regular file counts. This mustn't fail for a file that can't be reached, or the message
// could go into an input that hasn't been checked yet. The command reports such a file later.
fn is_standard_error(file: cli.File) -> Bool {
  is_redirected("/dev/stderr", file) catch _ { false }
}

fn is_redirected(stream: Path, file: cli.File) -> Bool {
  io.stat(file.path())?.kind == :file and io.is_same_file(file.path(), stream)
}

fn would_overwrite(written: cli.File, file: cli.File) -> Stop {
  Stop { message: "writing {written} would overwrite {file}" }
}
