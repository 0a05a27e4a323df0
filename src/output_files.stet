// Which files a run may write, and the writing of them.
import cli
import file_details { resolve_link }
import io
import ./failure { Failure }

// The names for the picture and the record, once they've been found safe to write to.
pub type OutputFiles { picture: cli.File, record: cli.File? }

// Refuses an output that could replace a description or the other output.
pub fn OutputFiles.new(picture: cli.File, record: cli.File?, description: cli.File) -> OutputFiles {
  check_output("the picture", picture, [description])
  if record is some(file) { check_output("--events", file, [description, picture]) }
  OutputFiles { picture, record }
}

// `role` is what the refusal calls this output, and `in_use` has the run's other files.
fn check_output(role: Str, output: cli.File, in_use: [cli.File]) {
  refusal = "{role} needs a file of its own"
  if output.text().lower_ascii().ends_with(".json") {
    fail Failure.bad_input("{refusal}, but {output.text()} is named like a description")
  }

  for other in in_use {
    if is_one_file(output.path(), other.path()) { fail Failure.bad_input(refusal) }
  }
}

// Whether both names lead to one file, which needn't exist yet.
fn is_one_file(first: Path, second: Path) -> Bool {
  {
    // Only missing files are compared by their full paths, since a pipe has none.
    are_missing = io.stat(first) is none and io.stat(second) is none
    if are_missing { have_same_full_path(first, second) } else { io.is_same_file(first, second) }
  } catch e {
    fail Failure.write_failed("{e}")
  }
}

// Paths have no `==`, but two are equal if each is within the other. One way alone would also hold
// for out/log.csv and out.
fn have_same_full_path(first: Path, second: Path) -> Bool {
  (one, other) = (resolve_link(first), resolve_link(second))
  io.is_within(one, other) and io.is_within(other, one)
}

pub fn OutputFiles.save_picture(self, svg: Str) { save(@picture, svg) }

// This comes after `save_picture`. It calls `make_csv` only if a record was asked for.
pub fn OutputFiles.save_record(self, make_csv: fn() -> Text) {
  record = @record else return

  // A disk that ignores capitals only shows that two new names are one file once it exists.
  if is_one_file(record.path(), @picture.path()) {
    fail Failure.write_failed("--events needs a file of its own, so only the picture was saved")
  }

  save(record, make_csv())
}

// This is public only so that the claims in main.stet can name it.
pub fn save(file: cli.File, contents: Str) {
  io.save_or_print(file.path(), add => add(contents)) catch e { fail Failure.write_failed("{e}") }
}

// The report goes to standard error if the picture or the record has taken standard output.
pub fn OutputFiles.print_report(self, report: Str) {
  if is_stdout(@picture) or (@record is some(file) and is_stdout(file)) {
    io.print_error(report.trim_end())
  } else {
    io.write_stdout(report) catch e { fail Failure.write_failed("{e}") }
  }
}

fn is_stdout(file: cli.File) -> Bool { file.text() is "/dev/stdout" | "/dev/fd/1" }
