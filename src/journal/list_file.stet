// The cleanup list's file and its folder's lock, which others may change or delete during a run.
import file_details
import io

// A lock keeps nobody out once its folder has been deleted, so `stat` says which one that was.
internal type FolderLock { lock: io.Lock, stat: io.Stat }

internal fn FolderLock.new(folder: Path) -> FolderLock {
  io.make_folders(folder)
  lock = io.lock("{folder}/", wait: 0s)
  stat = io.stat(folder) else fail io.error(folder, :missing)
  FolderLock { lock, stat }
}

internal fn FolderLock.is_on(self, folder: Path) -> Bool {
  io.stat(folder) is some(named) and named.is_same_file(@stat)
}

// The list's file, with its size and stat as this run left them.
internal type ListFile { file: io.File, size: Size, stat: io.Stat }

internal fn ListFile.save(path: Path, contents: [u8], durable: Bool) -> ListFile {
  io.save(path, contents, durable)
  file = io.open_to_write(path, durable: durable)
  stat = file.stat()
  ListFile { file, size: contents.size, stat }
}

// Looking up a path takes a file descriptor, and connections may have them all. The open file then
// shows any edit but a move, which is found once one is free.
fn ListFile.current_stat(self, path: Path) -> io.Stat? {
  io.stat(path) catch io.Error { reason: :too_many, .. } {
    if file_details.metadata_of(@file).links == 0 { none } else { @file.stat() }
  }
}

// Returns false if somebody else has changed, replaced or deleted the file at `path`.
internal fn ListFile.append(edit self, path: Path, line: Str) -> Bool {
  if @current_stat(path) != @stat or @stat.size != @size { return false }

  at = @size
  @file.write_at(at, line)
  (@size, @stat) = (at + line.size, @file.stat())

  // A file that was shortened just before the write has the right size, but a gap of zeros.
  at == 0 or @file.read_exact(at - 1, 1) is some(['\n'])
}
