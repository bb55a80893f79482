// Keeps the cleanup list in a file, so that it outlasts a run that's killed.
import file_details
import io
import tasks
import ./orders { Book, Entry }

pub shared port Orders = Journal {
  append,
  cancelable,
  book,
  contents,
  failure,
  was_edited,
  folder,
  has_lock,
  keep_lock,
  switch_to,
  note_failure,
}

const rewrite_ended = tasks.Notify.new()

pub type Journal {
  folder: Path,
  lock: FolderLock,
  listed: Book,
  file: ListFile,
  state: FileState = :current,
}
  claim every method except [append] { identical(@listed, old @listed) }

// Whether the file has the whole list. If it hasn't, only a rewrite mends that.
type FileState =
  | current
  | edited        // Somebody else has changed it.
  | failed(Text)  // It couldn't be written, for this reason.

pub fn list_path(folder: Path) -> Path { "{folder}/cleanup.jsonl" }

// Fails with :busy if another run is using the folder.
pub fn Journal.open(folder: Path) -> Journal {
  lock = FolderLock(folder)
  path = list_path(folder)
  listed = Book.parse(io.read(path) catch io.Error { reason: :missing, .. } { [] })
  file = ListFile.save(path, listed.contents(), durable: true)
  Journal { folder, lock, listed, file }
}

// A lock keeps nobody out once its folder has been deleted, so `stat` says which one that was.
type FolderLock { lock: io.Lock, stat: io.Stat }

fn FolderLock.new(folder: Path) -> FolderLock {
  io.make_folders(folder)
  lock = io.lock("{folder}/", wait: 0s)
  stat = io.stat(folder) else fail io.error(folder, :missing)
  FolderLock { lock, stat }
}

// The list's file, with its size and stat as this run left them.
type ListFile { path: Path, file: io.File, size: Size, stat: io.Stat }

fn ListFile.save(path: Path, contents: [u8], durable: Bool) -> ListFile {
  io.save(path, contents, durable)
  file = io.open_to_write(path, durable: durable)
  stat = file.stat()
  ListFile { path, file, size: contents.size, stat }
}

// Looking up a path takes a file descriptor, and connections may have them all. The open file then
// shows any edit but a move, which is found once one is free.
fn ListFile.current_stat(self) -> io.Stat? {
  io.stat(@path) catch io.Error { reason: :too_many, .. } {
    if file_details.metadata_of(@file).links == 0 { none } else { @file.stat() }
  }
}

// Returns false if somebody else has changed, replaced or deleted the file.
fn ListFile.append(edit self, line: Str) -> Bool {
  if @current_stat() != @stat or @stat.size != @size { return false }

  at = @size
  @file.write_at(at, line)
  (@size, @stat) = (at + line.size, @file.stat())

  // A file that was shortened just before the write has the right size, but a gap of zeros.
  at == 0 or @file.read_exact(at - 1, 1) is some(['\n'])
}

// Lists an entry, and returns whether it reached the file. If it didn't, it's still listed in
// memory. The file isn't synced, since that would hold up the timetable.
pub fn note(entry: Entry) -> Bool {
  claim last Orders.append(noted) returned _ and identical(noted, entry)
  claim if result { Orders.append returned :current or io.save returned _ }

  tasks.uncanceled(forever, () => {
    // The task that finds an edit rewrites the file, and the others wait for it.
    _ = rewrite_ended.wait_until(() => not Orders.was_edited())
    match Orders.append(entry) {
      :current => true
      :edited => rewrite(durable: false)
      :failed(_) => false
    }
  })
}

// Lists an entry in memory, tries to add it to the file, and returns the file's state after that.
fn Journal.append(edit self, take entry: Entry) -> FileState {
  claim if (old entry).state is not :cleared {
    @listed.entries.get((old entry).visit) is some(listed) and identical(listed, old entry)
  }

  claim result == @state
  claim if result is :current { io.File.write_at returned _ }

  line = entry.line()
  @listed.apply(entry)

  // A failed write may have left part of a line, which would spoil the next.
  if @state is :failed(_) { return @state }
  is_written = @file.append(line) catch e {
    @note_failure("{e.unquoted()}")
    return @state
  }

  @state = if is_written { :current } else { :edited }
  @state
}

// Replaces the file with just what's still listed, which also makes up for failed writes and undoes
// edits. Returns whether it could. No other task may be noting entries meanwhile.
pub fn rewrite(durable: Bool = true) -> Bool {
  claim result or Orders.note_failure called

  folder = Orders.folder()
  file = {
    if not Orders.has_lock() { Orders.keep_lock(FolderLock(folder)) }
    ListFile.save(list_path(folder), Orders.contents(), durable)
  } catch e {
    Orders.note_failure("{e.unquoted()}")
    return false
  }

  Orders.switch_to(file)
  true
}

fn Journal.folder(self) -> Path { @folder }

fn Journal.has_lock(self) -> Bool fails io.Error {
  io.stat(@folder) is some(named) and named.is_same_file(@lock.stat)
}

fn Journal.keep_lock(edit self, take lock: FolderLock) { @lock = lock }

fn Journal.switch_to(edit self, take file: ListFile) {
  (@file, @state) = (file, :current)
  rewrite_ended.wake_all()
}

fn Journal.note_failure(edit self, take reason: Text) {
  @state = :failed(reason)
  rewrite_ended.wake_all()
}

fn Journal.was_edited(self) -> Bool { @state is :edited }

// Says why the file is behind the list, if it is.
fn Journal.failure(self) -> Text? {
  if @state is :failed(reason) { reason } else { none }
}

fn Journal.book(self) -> Book { @listed }

fn Journal.contents(self) -> List<u8> { @listed.contents() }

fn Journal.cancelable(self, store: Str, visit_prefix: Str) -> List<Entry> {
  claim identical(result, @listed.cancelable(store, visit_prefix))
  claim every entry in result {
    entry.state is :placed and entry.store == store and entry.visit.starts_with(visit_prefix)
  }

  @listed.cancelable(store, visit_prefix)
}
