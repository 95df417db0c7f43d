// Reads input in batches of whole lines, so that a log of any size fits in memory.
import io

// Each batch may cost a wait for the disk, so a file is read in large ones. A pipe's lines are
// passed on as they come.
const file_batch_size = 4 << 20

pub type Batches { reader: io.Reader, start: Size, partial_line: List<u8> = [] }

pub fn Batches.new(take reader: io.Reader) -> Batches {
  Batches { start: reader.position(), reader }
}

// A file can be read again, but a pipe can't.
pub fn Batches.can_rewind(self) -> Bool { @reader.size() is not none }

pub fn Batches.rewind(edit self) {
  require @can_rewind()

  @partial_line.clear()
  _ = @reader.seek(@start)  // If the file has been cut short, reading it fails.
}

// Only the last batch can end without a newline.
pub fn Batches.next(edit self) -> List<u8>? {
  var batch = replace(edit @partial_line, [])
  loop {
    if @reader.size() is not none { _ = @reader.fill(file_batch_size) }
    chunk = @reader.next() else return if batch.is_empty() { none } else { batch }
    if chunk.find_last('\n') is some(at) {
      batch.extend(chunk[..at + 1])
      @partial_line = chunk[at + 1..]
      return batch
    }

    batch.extend(chunk)
  }
}
