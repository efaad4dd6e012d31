// The ledger on disk: a line for each event, as a checksum, the line's number and then JSON. The
// number shows if a whole line has been removed, repeated or moved.
import crc
import io
import json
import ./ledger { Event, Ledger }

pub data Damaged { line_number: Int }

Damaged is Shown {
  fn text(self) -> LogLine { "line {@line_number} of the journal is damaged" }
}

pub data InUse {}

InUse is Shown {
  fn text(self) -> LogLine { "another worker is using this folder" }
}

// An open journal holds the file's lock, which keeps a second worker out.
pub type Journal { log: io.Appender, count: Int }

// Returns the journal with the ledger that it describes.
pub fn open(folder: Path) -> (Journal, Ledger) {
  claim if succeeds {
    after replay(_) returned _ { io.save_with returned _ }
  }

  found = lock(folder)
  Replay { books, size, count } = replay(found.file)
  if size < found.size {
    Log.line("dropped {found.size - size} bytes of an unfinished record from the journal")
  }

  // This run will act on records that the last may not have synced. If its sync failed, they can
  // still be read, but no later sync saves them. Only a new copy does.
  io.save_with(path_in(folder), add => found.file.read_with(max_bytes: size, chunk => add(chunk)))
  log = lock(folder)
  if log.size != size { fail InUse {} }  // Another worker got to the copy first, and added to it.
  (Journal { log, count }, books)
}

fn lock(folder: Path) -> io.Appender {
  io.open_appender(path_in(folder), wait: 0s) catch io.Error { reason: :busy, .. } { fail InUse {} }
}

// Reads the ledger without disturbing a worker that's running.
pub fn read_ledger(folder: Path) -> Ledger { replay(io.open(path_in(folder))).books }

// Call this before acting on `read_ledger`, since the worker may not have synced its last record.
pub fn sync(folder: Path) { io.sync(path_in(folder)) }

// The event survives a power cut once this returns.
pub fn Journal.add(edit self, event: Event) {
  claim if succeeds { io.Appender.add returned _ }
  claim if succeeds {
    after io.Appender.add(_, _) returned _ { io.Appender.sync returned _ }
  }

  body = "{@count + 1} {json.encode(event)}"
  @log.add("{checksum(body)} {body}\n")
  @log.sync()
  @count += 1
}

fn path_in(folder: Path) -> Path { "{folder}/journal" }

fn checksum(body: [u8]) -> Text { Int(crc.crc32(0, body)).hex(8) }

// `count` is the number of whole records, and `size` is where the last one ends.
data Replay { books: Ledger, size: Size, count: Int }

// Each record is synced before the next is written, so a crash can only spoil the last one. Damage
// that has any of a later record after it is something else, and isn't passed over.
fn replay(file: io.File) -> Replay {
  var reader = file.reader(), books = Ledger.new(), size = 0, count = 0
  while reader.read_until('\n') is some(line) {
    line_number = count + 1
    has_newline = reader.position() > size + line.size
    (stated, rest) = line.cut(' ')
    if has_newline and rest is some(body) and stated == checksum(body).bytes {
      encoded = body.strip_prefix("{line_number} ") else fail Damaged { line_number }
      event = json.decode<Event>(encoded) catch _ { fail Damaged { line_number } }
      if not books.can_apply(event) { fail Damaged { line_number } }
      books.apply(event)
      (size, count) = (reader.position(), line_number)
    } else {
      // If the damage took a newline, the next record starts inside this line.
      hides_next = line.contains(" {line_number + 1} \{\"")
      if hides_next or reader.read_until('\n') is not none { fail Damaged { line_number } }
    }
  }

  Replay { books, size, count }
}
