// Keeps the cleanup list in a file, so that it outlasts a run that's killed.
import io
import tasks
import ../orders { Book, Entry, Runs }
import ./list_file { FolderLock, ListFile }

// Other modules read the list through this port, and write it with `note` and `save`.
pub shared port Orders = Journal

const rewrite_ended = tasks.Notify.new()

pub port type Journal {
  folder: Path,
  path: Path,
  lock: FolderLock,
  listed: Book,
  file: ListFile,
  state: FileState = :current,
}
  claim every method except [append] { identical(@listed, old @listed) }

// Whether the file has the whole list. If it hasn't, only a rewrite mends that.
type FileState =
  | current
  | edited        // Somebody else has changed it.
  | failed(Text)  // It couldn't be written, for this reason.

pub fn list_path(folder: Path) -> Path { "{folder}/cleanup.jsonl" }

// Fails with :busy if another run is using the folder.
pub fn Journal.open(folder: Path) -> Journal {
  lock = FolderLock(folder)
  path = list_path(folder)
  listed = Book.parse(io.read(path) catch io.Error { reason: :missing, .. } { [] })
  file = ListFile.save(path, listed.contents(), durable: true)
  Journal { folder, path, lock, listed, file }
}

// ## Reading the list

// Says why the file is behind the list, if it is.
pub fn Journal.failure(self) -> Text? {
  if @state is :failed(reason) { reason } else { none }
}

pub fn Journal.book(self) -> Book { @listed }

pub fn Journal.cancelable(self, store: Str, runs: Runs) -> List<Entry> {
  claim identical(result, @listed.cancelable(store, runs))
  claim every entry in result {
    entry.state is :placed and entry.store == store and orders.is_from(entry, runs)
  }

  @listed.cancelable(store, runs)
}

// ## Writing it

// Lists an entry, and returns whether it reached the file. If it didn't, it's still listed in
// memory. The file isn't synced, since that would hold up the timetable.
pub fn note(entry: Entry) -> Bool {
  claim last Orders.append(noted) returned _ and identical(noted, entry)
  claim if result { Orders.append returned :current or io.save returned _ }

  tasks.uncanceled(forever, () => {
    // The task that finds an edit rewrites the file, and the others wait for it.
    _ = rewrite_ended.wait_until(() => not Orders.was_edited())
    match Orders.append(entry) {
      :current => true
      :edited => rewrite(durable: false)
      :failed(_) => false
    }
  })
}

// Rewrites the file and syncs it, even after Ctrl-C. `Orders.failure` says if it couldn't.
pub fn save() { _ = tasks.uncanceled(forever, () => rewrite()) }

// Replaces the file with just what's still listed, which also makes up for failed writes and undoes
// edits. Returns whether it could. No other task may be noting entries meanwhile.
fn rewrite(durable: Bool = true) -> Bool {
  claim result or Orders.note_failure called

  folder = Orders.folder()
  file = {
    if not Orders.has_lock() { Orders.keep_lock(FolderLock(folder)) }
    ListFile.save(list_path(folder), Orders.contents(), durable)
  } catch e {
    Orders.note_failure("{e.unquoted()}")
    return false
  }

  Orders.switch_to(file)
  true
}

// ## The steps of `note` and `rewrite`
// A shared port's operations can't wait, so those two do the waiting between them.

// Lists an entry in memory, tries to add it to the file, and returns the file's state after that.
internal fn Journal.append(edit self, take entry: Entry) -> FileState {
  claim if (old entry).state is not :cleared {
    @listed.entries.get((old entry).visit) is some(listed) and identical(listed, old entry)
  }

  claim result == @state
  claim if result is :current { io.File.write_at returned _ }

  line = entry.line()
  @listed.apply(entry)

  // A failed write may have left part of a line, which would spoil the next.
  if @state is :failed(_) { return @state }
  is_written = @file.append(@path, line) catch e {
    @note_failure("{e.unquoted()}")
    return @state
  }

  @state = if is_written { :current } else { :edited }
  @state
}

internal fn Journal.folder(self) -> Path { @folder }

internal fn Journal.has_lock(self) -> Bool fails io.Error { @lock.is_on(@folder) }

internal fn Journal.keep_lock(edit self, take lock: FolderLock) { @lock = lock }

internal fn Journal.switch_to(edit self, take file: ListFile) {
  (@file, @state) = (file, :current)
  rewrite_ended.wake_all()
}

internal fn Journal.note_failure(edit self, take reason: Text) {
  @state = :failed(reason)
  rewrite_ended.wake_all()
}

internal fn Journal.was_edited(self) -> Bool { @state is :edited }

internal fn Journal.contents(self) -> List<u8> { @listed.contents() }
