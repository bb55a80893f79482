// Keeps the cleanup list in a file, so that it outlasts a run that's killed.
import io
import ./orders { Book, Entry }

pub shared port Orders = Journal { note, cancelable, book, failure, switch_to, note_failure }

pub type Journal {
  lock: io.Lock,
  listed: Book,
  file: io.File,
  size: Size,
  write_failure: Text? = none,
}
  claim every method except [note] { identical(@listed, old @listed) }

pub fn list_path(folder: Path) -> Path { "{folder}/cleanup.jsonl" }

// Fails with :busy if another run is using the folder.
pub fn Journal.open(folder: Path) -> Journal {
  io.make_folders(folder)
  lock = io.lock("{folder}/", wait: 0s)
  path = list_path(folder)
  listed = Book.parse(io.read(path) catch io.Error { reason: :missing, .. } { [] })
  (file, size) = save_and_open(path, listed)
  Journal { lock, listed, file, size }
}

fn save_and_open(path: Path, listed: Book) -> (io.File, Size) {
  contents = listed.contents()
  io.save(path, contents)
  (io.open_to_write(path), contents.size)
}

// Returns whether the entry reached the file. If it didn't, it's still listed in memory. The file
// isn't synced, since that would hold up the timetable.
fn Journal.note(edit self, take entry: Entry) -> Bool {
  claim if (old entry).state is not :cleared {
    @listed.entries.get((old entry).visit) is some(listed) and identical(listed, old entry)
  }

  claim if result { io.File.write_at returned _ } else { @write_failure is not none }

  line = entry.line()
  @listed.apply(entry)

  // A failed write may have left part of a line, which would spoil the next.
  if @write_failure is not none { return false }
  @file.write_at(@size, line) catch e {
    @note_failure("{e.unquoted()}")
    return false
  }

  @size += line.size
  true
}

// Durably replaces the file with just what's still listed, which also makes up for failed writes.
// No other task may be noting entries meanwhile.
pub fn rewrite(folder: Path) {
  (file, size) = save_and_open(list_path(folder), Orders.book()) catch e {
    return Orders.note_failure("{e.unquoted()}")
  }

  Orders.switch_to(file, size)
}

fn Journal.switch_to(edit self, take file: io.File, size: Size) {
  (@file, @size, @write_failure) = (file, size, none)
}

fn Journal.note_failure(edit self, take reason: Text) { @write_failure = reason }

// Says why the file is behind the list, if it is.
fn Journal.failure(self) -> Text? { @write_failure }

fn Journal.book(self) -> Book { @listed }

fn Journal.cancelable(self, store: Str, visit_prefix: Str) -> List<Entry> {
  claim identical(result, @listed.cancelable(store, visit_prefix))
  claim every entry in result {
    entry.state is :placed and entry.store == store and entry.visit.starts_with(visit_prefix)
  }

  @listed.cancelable(store, visit_prefix)
}
