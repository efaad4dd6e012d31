// The folders that a submitted file moves through: inbox/, reading/, and then done/ or refused/.
// A file stays in reading/ until its returns are in the journal, so a crash can't lose them.
import io
import uuid

const watch_time = 1h  // for which a file is watched for changes, once it has been put away
const refiled_prefix = "brake-refile-"
const withdrawal_prefix = "brake-withdraw-"

pub fn submit_refiled(top: Path, contents: Str) { submit(top, refiled_prefix, contents) }

pub fn submit_withdrawal(top: Path, contents: Str) { submit(top, withdrawal_prefix, contents) }

// Puts a command's file in the inbox, whole, under a name that no other file has.
fn submit(top: Path, prefix: Str, contents: Str) {
  io.make_folders("{top}/inbox")
  io.save_new("{top}/inbox/{prefix}{uuid.v4(Random.bytes(16))}.jsonl", contents)
}

pub fn is_refiled(name: Str) -> Bool { name.starts_with(refiled_prefix) }

pub fn is_withdrawal(name: Str) -> Bool { name.starts_with(withdrawal_prefix) }

pub type Inbox {
  top: Path,
  seen: Map<Text, io.Stat> = Map(),  // how the inbox's files looked at the last scan
  stuck: Set<Text> = Set(),          // read-only folders among them, which can't be moved
  scans: Int = 0,
  yielding: Map<Text, Set<Text>> = Map(),  // each refiled file in reading/, and those it waits for
  watched: Map<(Shelf, Text), Watch> = Map(),  // by where each file was put away
}

data Watch { as_read: io.Stat, until: MonotonicTime }

pub data Scan { to_read: List<Text> = [], newly_stuck: List<Text> = [] }

pub fn Inbox.open(top: Path) -> Inbox {
  io.make_folders("{top}/inbox")
  Inbox { top }
}

pub fn Inbox.is_empty(self) -> Bool { @seen.all((name, _) => @stuck.has(name)) }

// The first scan only notes the files that were already waiting, and the second returns them.
pub fn Inbox.has_caught_up(self) -> Bool { @scans >= 2 }

// Finds the files to read now. A file that's still changing is left for later.
pub fn Inbox.scan(edit self) -> Scan {
  @scans += 1
  for name in ["inbox", "reading"] { io.make_folders("{@top}/{name}") }
  unfinished = oldest_first("{@top}/reading").map(entry => entry.name)
  present = oldest_first("{@top}/inbox").filter(entry => not is_temporary(entry.name))
  before = replace(edit @seen, Map.of(present, entry => (entry.name, entry.stat)))
  @stuck.retain(name => before.get(name) == @seen.get(name))

  var found = if unfinished.all(name => is_refiled(name)) {
    @move_settled(present, before)
  } else {
    Scan {}
  }

  found.to_read = @with_corrections_first(unfinished + found.to_read)
  found
}

// Moves the files that are as they were at the last scan to reading/.
fn Inbox.move_settled(edit self, present: [io.Entry], before: Map<Text, io.Stat>) -> Scan {
  var found = Scan {}
  for entry in present {
    if before.get(entry.name) != entry.stat { continue }
    io.rename("{@top}/inbox/{entry.name}", "{@top}/reading/{entry.name}") catch e {
      match e.reason {
        :missing => {}  // Its owner has taken it back.
        :denied if entry.stat.kind is :folder => if @stuck.add(entry.name) {
          found.newly_stuck.push(entry.name)
        }
        else => fail e
      }

      continue
    }

    found.to_read.push(entry.name)
  }

  found
}

// A refiled return could be sent before a correction that's still being written was read. So a
// refiled file waits for the files that were in the inbox when it was ready. It doesn't wait for
// later ones, or a busy inbox would keep it back for good.
fn Inbox.with_corrections_first(edit self, ready: [Text]) -> List<Text> {
  var to_read = ready.filter(name => not is_refiled(name))
  earlier = replace(edit @yielding, Map())
  for name in Set.of(ready.filter(name => is_refiled(name))) {
    unread = Set.of(@seen.keys()).difference(Set.of(ready)).difference(@stuck)
    ahead = if earlier.get(name) is some(awaited) { awaited.intersection(unread) } else { unread }
    if ahead.is_empty() { to_read.push(name) } else { @yielding[name] = ahead }
  }

  to_read
}

// A return's new version replaces its old one, so files are read in the order they were written.
fn oldest_first(folder: Path) -> List<io.Entry> {
  io.list(folder).sorted_by(entry => entry.stat.modified)
}

fn is_temporary(name: Str) -> Bool {
  name.starts_with(".") or name.ends_with("~") or name.ends_with(".tmp")
}

// `stat` is from just before the bytes were read, so that any later change shows.
pub data Contents { bytes: List<u8>, stat: io.Stat }

// Returns none if it isn't a regular file that the worker may read.
pub fn Inbox.read(self, name: Str) -> Contents? {
  path: Path = "{@top}/reading/{name}"
  stat = try io.stat_no_follow(path)
  if stat.kind != :file { return none }
  bytes = io.read(path) catch io.Error { reason: :denied, .. } { return none }
  Contents { bytes, stat }
}

pub type Shelf = done | refused

// Moves a file, and watches it if it was read. If its name is taken there, it's numbered.
pub fn Inbox.put_away(edit self, name: Str, shelf: Shelf, as_read: io.Stat?) {
  io.make_folders("{@top}/{shelf.name}")
  var free_name = copy name, number = 1
  loop {
    io.rename_new(
      "{@top}/reading/{name}",
      "{@top}/{shelf.name}/{free_name}",
    ) catch io.Error { reason: :exists, .. } {
      number += 1
      free_name = "{name.first_bytes(200)}.{number}"  // A name can't be much longer.
      continue
    }

    break
  }

  if as_read is some(stat) {
    @watched[(shelf, free_name)] = Watch { as_read: stat, until: Clock.monotonic() + watch_time }
  }
}

// The files that have changed since they were read, such as done/peak. Each is returned only once.
// A file that's gone hasn't changed: it may have been submitted again, or archived.
pub fn Inbox.take_changed(edit self) -> List<Text> {
  var changed = List<Text>()
  now = Clock.monotonic()
  for (shelf, name), watch in replace(edit @watched, Map()) {
    if io.stat_no_follow("{@top}/{shelf.name}/{name}") is some(stat) and stat != watch.as_read {
      changed.push("{shelf.name}/{name}")
    } else if now < watch.until {
      @watched[(shelf, name)] = watch
    }
  }

  changed
}
