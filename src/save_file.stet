// The file that keeps the season between sittings. No other module touches the disk.
import file_changes
import file_details
import io
import settings
import system
import ./app { App, Saving }
import ./snapshot

pub type SaveFile {
  folder: Path,
  // What the file held when this copy opened it or last wrote it. No other file may be replaced.
  own_bytes: List<u8>? = none,
  // The progress that this copy last tried to save.
  last_tried: List<u8>? = none,
}

// A lock on the folder keeps other copies of the game out.
type FolderLock { held: io.Lock, folder: io.Stat }

// The lock is kept here until the program ends. It can't be in SaveFile, which is copied for each
// key.
type LockHolder { lock: FolderLock? = none }

fn LockHolder.keep(edit self, take lock: FolderLock) { @lock = lock }

fn LockHolder.has_lock_on(self, folder: io.Stat) -> Bool {
  @lock is some(lock) and lock.folder.is_same_file(folder)
}

shared port Locks = LockHolder { keep, has_lock_on }

default Locks = LockHolder {}

// Why the game mustn't use the file.
pub type Trouble = in_use | damaged | unreadable(system.FsError)

pub Trouble is Shown {
  fn text(self) -> LogLine {
    match self {
      :in_use => "another copy of the game is using it"
      :damaged => "it's damaged"
      :unreadable(reason) => "it can't be read ({reason})"
    }
  }
}

// Saving takes a while, so it's usually done only if there's progress, and not as the yard changes.
pub type Occasion = if_progress | now

// Returns none if the user has no usual place for a program's state.
pub fn SaveFile.locate() -> SaveFile? {
  folder = settings.path("XDG_STATE_HOME/cows")
    else settings.path("LOCALAPPDATA/cows")
    else settings.path("HOME/.local/state/cows")
  SaveFile { folder: try folder }
}

pub fn SaveFile.path(self) -> Path { "{@folder}/season" }

// Returns the saved game, or none if there isn't one.
pub fn SaveFile.open(edit self) -> App? fails Trouble {
  Locks.keep(@lock_folder()) catch e {
    if e.reason is :busy { fail Trouble.in_use }

    // Without a folder there's no save to lose, so the game can be played unsaved.
    found = io.stat(@folder) catch _ { none }
    if found?.kind != :folder { return none }

    // The folder is there but can't be locked, as on a disk that has no locks. It's safe to carry
    // on: a save is put in place whole, so reading needs no lock, and `write` won't go without one.
  }

  @own_bytes = @read() catch e { fail Trouble.unreadable(e.reason) }
  saved = snapshot.decode(try @own_bytes) else fail Trouble.damaged
  App { ..saved, saving: :saved }
}

// Saves the game, and notes in it whether that worked.
pub fn SaveFile.save(edit self, edit state: App, occasion: Occasion) {
  progress = snapshot.encode_progress(state)
  if occasion is :if_progress and progress == @last_tried { return }
  @last_tried = progress

  new_bytes = snapshot.encode(state)
  if state.saving is :saved and new_bytes == @own_bytes and @is_known_to_hold(new_bytes) { return }
  state.saving = {
    @write(new_bytes)
    Saving.saved
  } catch _ {
    :unsaved
  }
}

// Makes these bytes the save, so that they outlast a power cut. The lock keeps out only other
// copies of the game, so anybody else may change the file during any wait for the disk. The plan:
//
// 1. Lock the folder, and check that the file in it may be replaced.
// 2. Write and sync a temporary file, check again, and rename it over the old one.
// 3. Sync the new name.
// 4. See that the new file is still there.
//
// If any step fails, the game counts as unsaved, and the next save starts again from the first.
fn SaveFile.write(edit self, new_bytes: List<u8>) {
  // It never takes another's file for its own.
  claim @own_bytes == old @own_bytes or @own_bytes == new_bytes

  @lock_and_check()
  @replace(new_bytes) catch e {
    // A failing disk may have done it all the same, and the next save has to recognize that file.
    if @is_known_to_hold(new_bytes) { @own_bytes = new_bytes }
    fail e
  }

  @own_bytes = new_bytes
  @sync_name()
  if not @is_known_to_hold(new_bytes) { fail io.error(@path(), :changed) }
}

// The folder needs a new lock if `open` couldn't take one, or if it has since been replaced.
fn SaveFile.lock_and_check(self) {
  if @is_locked() { return @check_missing_or_own() }

  // The lock is kept only after the check, so that another copy can open a save that this one can't
  // use.
  lock = @lock_folder()
  @check_missing_or_own()
  io.sync_parent(@folder)  // An earlier save may have made the folder, and failed to sync it.
  Locks.keep(lock)
}

// Returns whether this copy has the lock on the folder that's there now.
fn SaveFile.is_locked(self) -> Bool { io.stat(@folder) is some(found) and Locks.has_lock_on(found) }

// Makes the folder if need be, and locks it.
fn SaveFile.lock_folder(self) -> FolderLock {
  if not io.exists(@folder) { io.make_private_folders(@folder) }
  held = io.lock("{@folder}/", 0s)
  folder = io.stat(@folder) else fail io.error(@folder, :missing)
  FolderLock { held, folder }
}

// Puts a new file in place, but doesn't sync its name. The library's `replace_if_unchanged` won't
// do, since it hangs if a named pipe turns up as it works.
fn SaveFile.replace(self, new_bytes: [u8]) {
  file_changes.save_by_writer(@path(), durable: false, (edit writer) => {
    // The old file goes only if it's still this copy's after the wait for the disk.
    claim if succeeds {
      last SaveFile.read(_, _) returned found and (found is none or found == @own_bytes)
    }

    writer.add(new_bytes)
    writer.sync()
    @check_missing_or_own()
  })
}

// Only this step has to find where a link leads. Reading and replacing follow a link by themselves,
// but `sync_parent` would sync the link's folder, and the file may be in a subfolder.
fn SaveFile.sync_name(self) {
  if io.stat_no_follow(@path())?.kind != :link { return io.sync_parent(@path()) }
  whole = io.real_path(@path())
  below = whole.strip_prefix("{io.real_path(@folder)}/") else fail io.error(@path(), :denied)
  target = @folder.inside(below) else fail io.error(@path(), :denied)
  io.sync_parent(target)
}

// The test before a write: fails unless replacing the file would lose nobody else's.
fn SaveFile.check_missing_or_own(self) {
  // A longer file isn't this copy's, and reading all of it could hold the game up.
  found = @read(max_bytes: @own_bytes?.size else 0)
  if found is not none and found != @own_bytes { fail io.error(@path(), :changed) }
}

// The test after a write, which a file that's missing or can't be read doesn't pass.
fn SaveFile.is_known_to_hold(self, expected: List<u8>) -> Bool {
  (@read(max_bytes: expected.size) == expected) catch _ { false }
}

// Returns none if the file is missing, and fails for anything else but an ordinary file. `io.read`
// would wait for ever on a named pipe.
fn SaveFile.read(self, max_bytes: Int = system.no_limit) -> List<u8>? {
  file = file_details.open_regular_file(@path()) catch io.Error { reason: :missing, .. } {
    return none
  }

  file.read_all(max_bytes)
}
