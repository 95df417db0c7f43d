// standin hide --map MAP [--names LIST] [FILE]
// standin restore --map MAP [FILE]
// standin suggest --map MAP [--names LIST] [FILE]
import cli
import io
import system
import ./batches { Batches }
import ./drafts { Draft }
import ./hiding
import ./list_format
import ./map_file
import ./map_format
import ./name_list { NameList }
import ./refusals { Refusal }
import ./restoring { Restorer }

// Replaces the people, email addresses and IP addresses in a log with consistent inventions.
data Options {
  map: cli.File,  // the private mapping file
  command: Command,
}

type Command =
  // print a log with stand-ins, and add them to the mapping file
  | hide(file: cli.FileOrDash?, Listing)
  | restore(file: cli.FileOrDash?)           // print a reply with the originals back in it
  | suggest(file: cli.FileOrDash?, Listing)  // draft a list of the names that stand alone in a log

data Listing {
  names: cli.File?,  // a list of names to replace where they stand alone, and of text to keep
}

Options is cli.Cli { map as "-m --map MAP", command as "COMMAND" }
Listing is cli.Cli { names as "--names LIST" }

data Failure { exit_code: u8, message: Text }

const bad_mapping = 1
const bad_input = 2
const lost_output = 3

fn hide(map: Path, list: NameList, edit input: Batches) {
  // Nothing is printed but text whose stand-ins have been put in and saved.
  claim before print(text) { last map_file.Writer.hide returned hidden and text == hidden }
  claim never uses Stdout except [print]

  // No batch gets that far unless it has been found fit to search.
  claim before map_file.Writer.hide(_, text, _) {
    last refusals.first_in(checked) returned none and checked == text
  }

  // Each batch is hidden as it was read, and none is left out.
  claim before map_file.Writer.hide(_, text, _) {
    last next_batch returned some(batch) and text == batch
  }

  claim if succeeds {
    last next_batch returned none and print.calls.size == next_batch.calls.size - 1
  }

  // Every batch is searched for the listed names.
  claim before map_file.Writer.hide(_, _, used) { identical(used, list) }

  if map_file.create_if_missing(map) {
    io.print_error("standin: started a new mapping file. Keep it private.")
  }

  var writer = map_file.Writer.open(map), line_count = 0
  while next_searchable_batch(edit input, edit line_count) is some(batch) {
    print(writer.hide(batch, list))
  }

  warn_of_kept_stand_ins(edit writer, list)
}

// `restore` has no list, so it can't tell kept text from a stand-in that's spelled the same.
fn warn_of_kept_stand_ins(edit writer: map_file.Writer, list: NameList) {
  if list.keep_entries.is_empty() { return }

  // All of the log has been saved and printed, so this is no reason for the run to fail.
  writer.catch_up() catch _ {
    io.print_error(
      "standin: the mapping file can't be read again, so restore may change any kept text."
    )
  }

  var restorer = Restorer.new()
  for entry in list.keep_entries {
    if restorer.restore(writer.contents.mapping, entry.text) != entry.text {
      io.print_error(
        "standin: line {entry.line_number} of the list keeps text that restore would take for a "
          + "stand-in."
      )
    }
  }
}

fn restore(map: Path, edit input: Batches) {
  claim never uses files except [files.read, io.File.lock]

  // Nothing is printed but the translation of the batch that was just read.
  claim before print(text) { last Restorer.restore returned restored and text == restored }
  claim never uses Stdout except [print]
  claim before Restorer.restore(_, _, text) {
    last next_batch returned some(batch) and text == batch
  }

  claim if succeeds {
    last next_batch returned none and print.calls.size == next_batch.calls.size - 1
  }

  // In `standin hide | standin restore`, the mapping file is only sure to be there after some
  // input.
  var next = next_batch(edit input), contents = map_file.load(map), restorer = Restorer.new()
  warn_unless_private(map)
  while next is some(batch) {
    // The index is never stale, and each batch but the one in hand has been printed.
    invariant restorer.is_for(contents.mapping)
    invariant last next_batch returned latest and latest == next
    invariant print.calls.size == next_batch.calls.size - 1

    spec earlier = contents.mapping
    map_file.catch_up(edit contents, map)
    proof restoring.stays_for(restorer, earlier, contents.mapping)
    print(restorer.restore(contents.mapping, batch))
    next = next_batch(edit input)
  }
}

fn warn_unless_private(map: Path) {
  if not map_file.is_private_at(map) {
    io.print_error("standin: the mapping file isn't private. Make it so with chmod 600.")
  }
}

fn suggest(map: Path, take list: NameList, edit input: Batches) {
  claim never uses files except [files.read, io.File.lock]

  var draft = Draft.new(list)
  {
    draft.learn_mapping(map_file.load(map).mapping)
    warn_unless_private(map)
  } catch io.Error { reason: :missing, .. } {
    io.print_error("standin: there's no mapping file, so only this log's names are known.")
  }

  // A name may stand alone before the line that shows it to be one, so the log is searched twice.
  var piped_batches = List<List<u8>>(), line_count = 0
  while next_searchable_batch(edit input, edit line_count) is some(batch) {
    draft.learn_log(batch)
    if not input.can_rewind() { piped_batches.push(batch) }
  }

  if input.can_rewind() {
    input.rewind() catch e { fail Failure { exit_code: bad_input, message: "{e}" } }
    while next_batch(edit input) is some(batch) { draft.count(batch) }
  } else {
    for batch in piped_batches { draft.count(batch) }
  }

  print(draft.text())
}

fn read_list(listing: Listing) -> NameList {
  file = listing.names else return NameList.new()
  list_format.read(io.reader(file.path()).read_all()) catch e {
    message = match e {
      io.Error(error) => "{error}"
      list_format.BadLine(bad) => {
        "line {bad.line_number} of {file.text()} isn't `user NAME`, `domain NAME` or `keep TEXT`"
      }
    }

    fail Failure { exit_code: bad_input, message }
  }
}

// Like `next_batch`, but refuses what can't be searched. `line_count` counts the lines so far.
fn next_searchable_batch(edit input: Batches, edit line_count: Int) -> List<u8>? {
  batch = try next_batch(edit input)
  if refusals.first_in(batch) is some(refusal) { fail refused(refusal, line_count) }
  line_count += batch.count(byte => byte == '\n')
  batch
}

fn refused(refusal: Refusal, earlier_lines: Int) -> Failure {
  reason = match refusal.format {
    :encoded(name) => "is {name}, so convert it to UTF-8 text first"
    :mapping_file => "starts a mapping file, which must never be sent"
  }

  line_number = earlier_lines + refusal.lines_before + 1
  Failure { exit_code: bad_input, message: "line {line_number} of the log {reason}" }
}

fn next_batch(edit input: Batches) -> List<u8>? {
  input.next() catch e { fail Failure { exit_code: bad_input, message: "{e}" } }
}

fn print(text: [u8]) {
  claim if succeeds { io.printed() == text }

  io.with_stdout(add => add(text)) catch e {
    fail Failure { exit_code: lost_output, message: "the output is incomplete: {e.text()}" }
  }
}

fn run(options: Options) {
  (:hide(file, _) | :restore(file) | :suggest(file, _)) = options.command
  reader = io.reader_or_stdin(file?.path()) catch e {
    fail Failure { exit_code: bad_input, message: "{e}" }
  }

  var input = Batches.new(reader)
  {
    match options.command {
      :hide(_, listing) => hide(options.map.path(), read_list(listing), edit input)
      :restore(_) => restore(options.map.path(), edit input)
      :suggest(_, listing) => suggest(options.map.path(), read_list(listing), edit input)
    }
  } catch e {
    name = options.map.text()
    message = match e {
      Failure(failure) => fail failure
      io.Error(error) => "{error}"
      map_format.Unreadable(:not_a_mapping_file) => "{name} isn't a mapping file"
      map_format.Unreadable(:damaged(line)) => "{name} is damaged at line {line}"
      map_format.Unreadable(:changed_above(line)) => {
        "{name} is damaged: a line above line {line} is missing or out of place"
      }
      map_file.Replaced(_) => "{name} was replaced or edited during the run"
      map_file.NotPrivate(_) => "{name} isn't private, so run chmod 600 on it first"
    }

    fail Failure { exit_code: bad_mapping, message }
  }
}

fn main() -> u8 {
  options = cli.read<Options>("standin", reject_repeats: true) catch e { return cli.report(e) }
  run(options) catch failure {
    return io.report(failure.exit_code, "standin: {system.unquoted_line(failure.message)}")
  }

  0
}
