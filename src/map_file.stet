// Keeps a mapping on the disk, where several runs may be using it at once.
import crc
import file_details
import io
import system
import ./addresses
import ./hiding
import ./map_format { Contents }
import ./name_list { NameList }

// Something other than this program changed the file during a run.
pub data Replaced {}

// The file's mode gives rights to somebody besides its owner.
pub data NotPrivate {}

const group_and_others = 0o077

fn is_private(file: io.File) -> Bool { (mode_of(file) & group_and_others) == 0 }

fn mode_of(file: io.File) -> Int { file_details.metadata_of(file).mode }

// Makes a mapping file with a new key, unless there is one. Returns whether it did.
pub fn create_if_missing(path: Path) -> Bool {
  system.private_file_modes()
  if io.exists(path) { return false }

  key = addresses.key_from(Random.bytes(addresses.key_size)) else panic("the size is a key's")
  io.save_new(path, map_format.new_file(key)) catch io.Error { reason: :exists, .. } {
    return false
  }

  true
}

pub type Writer { path: Path, pub readonly contents: Contents, bookmark: io.Bookmark? }

pub fn Writer.open(take path: Path) -> Writer {
  turn = take_turn(path, none)
  contents = Contents.read(turn.file.read_all())
  if not is_private(turn.file) { fail NotPrivate {} }
  Writer { path, contents, bookmark: turn.into_bookmark() }
}

// Returns the text with stand-ins, once they're all on the disk. Other runs wait meanwhile, so two
// of them can't give out the same stand-in.
pub fn Writer.hide(edit self, text: [u8], list: NameList) -> List<u8> {
  claim @contents.mapping.keeps(old @contents.mapping)
  claim if succeeds { hiding.hidden_text(@contents.mapping, list, text) == result }

  // Nothing is added to a file that its group or anyone else can read.
  claim before io.Appender.add(log, _) {
    last mode_of(file) returned mode and file.name == log.file.name and (mode & 0o044) == 0
  }

  // It writes in no other way, and has synced whatever it added by the time that it returns.
  claim never uses files except [
    files.read,
    io.open_appender,
    io.Appender.add,
    io.Appender.cut_to,
    io.Appender.sync,
    io.Appender.into_bookmark,
  ]
  claim if succeeds {
    after io.Appender.add returned _ { io.Appender.sync returned _ }
  }

  var turn = @next_turn()
  if not is_private(turn.file) { fail NotPrivate {} }  // The mode may have changed since `open`.
  turn.cut_to(@contents.size)

  hidden = hiding.hide(edit @contents.mapping, text, list)
  lines = @contents.new_lines()

  // A run that was killed may have left good lines that it never synced, and this text may use
  // them.
  if not lines.is_empty() or not @contents.ends_saved {
    append(edit turn, edit @contents, lines)
    mark = @contents.saved_mark()
    append(edit turn, edit @contents, mark)
  }

  @bookmark = turn.into_bookmark()
  hidden
}

// Reads what other runs have added since this one's last turn.
pub fn Writer.catch_up(edit self) { @bookmark = @next_turn().into_bookmark() }

fn Writer.next_turn(edit self) -> io.Appender {
  claim @contents.mapping.keeps(old @contents.mapping)

  turn = take_turn(@path, @bookmark.take())
  if turn.change is :other {
    known = turn.file.read_exact(0, @contents.size) else fail Replaced {}
    if crc.crc32(0, known) != @contents.checksum { fail Replaced {} }
  }

  read_on(edit @contents, turn.file)
  turn
}

fn take_turn(path: Path, take bookmark: io.Bookmark?) -> io.Appender {
  // This fails if the file is missing, where `open_appender` would make an empty one.
  _ = io.open(path)
  io.open_appender(path, bookmark)
}

fn append(edit turn: io.Appender, edit contents: Contents, lines: [u8]) {
  turn.add(lines)
  turn.sync()
  contents.advance(lines)
}

// A reader needs no permission to write. It waits for a writer's turn to end.
pub fn load(path: Path) -> Contents {
  file = io.open(path)
  file.lock(shared: true)
  Contents.read(file.read_all())
}

pub fn is_private_at(path: Path) -> Bool { is_private(io.open(path)) }

// Reads what other runs have added since `load`.
pub fn catch_up(edit contents: Contents, path: Path) {
  claim contents.mapping.keeps(old contents.mapping)

  file = io.open(path)
  file.lock(shared: true)
  read_on(edit contents, file)
}

fn read_on(edit contents: Contents, file: io.File) {
  claim contents.mapping.keeps(old contents.mapping)

  size = Size.of(file.size() - contents.size) else fail Replaced {}
  contents.read_on(file.read_exact(contents.size, size) else fail Replaced {})
}
