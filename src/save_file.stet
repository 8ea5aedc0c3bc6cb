// The file that keeps the season between sittings. No other module touches the disk.
import file_changes
import file_details
import io
import settings
import system
import ./app { App, Saving }
import ./snapshot

pub type SaveFile {
  folder: Path,
  // What the file held when this copy last read or wrote it.
  contents: List<u8>? = none,
  // The progress that this copy last tried to save.
  last_tried: List<u8>? = none,
}

// A lock on the folder keeps other copies of the game out.
type FolderLock { held: io.Lock, folder: io.Stat }

// The lock is kept here until the program ends. It can't be in SaveFile, which is copied for each
// key.
type LockHolder { lock: FolderLock? = none }

fn LockHolder.keep(edit self, take lock: FolderLock) { @lock = lock }

fn LockHolder.has_lock_on(self, folder: io.Stat) -> Bool {
  @lock is some(lock) and lock.folder.is_same_file(folder)
}

shared port Locks = LockHolder { keep, has_lock_on }

default Locks = LockHolder {}

// Why the game mustn't use the file.
pub type Trouble = in_use | damaged | unreadable(system.FsError)

pub Trouble is Shown {
  fn text(self) -> LogLine {
    match self {
      :in_use => "another copy of the game is using it"
      :damaged => "it's damaged"
      :unreadable(reason) => "it can't be read ({reason})"
    }
  }
}

// Returns none if the user has no usual place for a program's state.
pub fn SaveFile.locate() -> SaveFile? {
  folder = settings.path("XDG_STATE_HOME/cows")
    else settings.path("LOCALAPPDATA/cows")
    else settings.path("HOME/.local/state/cows")
  SaveFile { folder: try folder }
}

pub fn SaveFile.path(self) -> Path { "{@folder}/season" }

// If the save is a link, this returns the file that it leads to, which may be in a subfolder.
fn SaveFile.target(self) -> Path {
  if io.stat_no_follow(@path())?.kind != :link { return @path() }
  whole = io.real_path(@path())
  below = whole.strip_prefix("{io.real_path(@folder)}/") else fail io.error(@path(), :denied)
  @folder.inside(below) else fail io.error(@path(), :denied)
}

// Fails for anything but an ordinary file. `io.read` would wait for ever on a named pipe.
fn SaveFile.read(self, max_bytes: Int = system.no_limit) -> List<u8>? {
  file = file_details.open_regular_file(@path()) catch io.Error { reason: :missing, .. } {
    return none
  }

  file.read_all(max_bytes)
}

// Returns whether the file is known to have these contents now, which it isn't if it can't be read.
fn SaveFile.holds(self, contents: List<u8>) -> Bool {
  (@read(max_bytes: contents.size) == contents) catch _ { false }
}

// Makes the folder if need be, and locks it.
fn SaveFile.lock_folder(self) -> FolderLock {
  if not io.exists(@folder) { io.make_private_folders(@folder) }
  held = io.lock("{@folder}/", 0s)
  folder = io.stat(@folder) else fail io.error(@folder, :missing)
  FolderLock { held, folder }
}

// Returns the saved game, or none if there isn't one.
pub fn SaveFile.open(edit self) -> App? fails Trouble {
  Locks.keep(@lock_folder()) catch e {
    if e.reason is :busy { fail Trouble.in_use }

    // Without a folder there's no save to lose, so the game can be played unsaved.
    found = io.stat(@folder) catch _ { none }
    if found?.kind != :folder { return none }
  }

  @contents = @read() catch e { fail Trouble.unreadable(e.reason) }
  saved = snapshot.decode(try @contents) else fail Trouble.damaged
  App { ..saved, saving: :saved }
}

// Returns whether this copy has the lock on the folder that's there now.
fn SaveFile.is_locked(self) -> Bool { io.stat(@folder) is some(found) and Locks.has_lock_on(found) }

// Fails unless the file is missing, or is what this copy last read or wrote.
fn SaveFile.check_is_own(self) {
  // A longer file isn't this copy's, and reading all of it could hold the game up.
  found = @read(max_bytes: @contents?.size else 0)
  if found is not none and found != @contents { fail io.error(@path(), :changed) }
}

// Puts a new file in place, but doesn't sync its name. The library's `replace_if_unchanged` won't
// do, since it hangs if a named pipe turns up as it works.
fn SaveFile.replace(self, contents: [u8]) {
  file_changes.save_by_writer(@path(), durable: false, (edit writer) => {
    // The old file goes only if it's still this copy's after the wait for the disk.
    claim if succeeds {
      last SaveFile.read(_, _) returned found and (found is none or found == @contents)
    }

    writer.add(contents)
    writer.sync()
    @check_is_own()
  })
}

fn SaveFile.write(edit self, contents: List<u8>) {
  // It never takes another's file for its own.
  claim @contents == old @contents or @contents == contents

  new_lock = if @is_locked() { none } else { @lock_folder() }
  @check_is_own()

  // This comes after the check, so that another copy can still open a save that this one can't use.
  if take new_lock is some(lock) {
    io.sync_parent(@folder)  // An earlier save may have made the folder, and failed to sync it.
    Locks.keep(lock)
  }

  @replace(contents) catch e {
    if @holds(contents) { @contents = contents }  // A failing disk may have done it all the same.
    fail e
  }

  @contents = contents
  io.sync_parent(@target())

  // That wait gave others time to change the file again.
  if not @holds(contents) { fail io.error(@path(), :changed) }
}

// Saves the game, and notes in it whether that worked.
pub fn SaveFile.save(edit self, edit state: App, occasion: app.Occasion) {
  progress = snapshot.encode_progress(state)
  if occasion is :if_progress and progress == @last_tried { return }
  @last_tried = progress

  contents = snapshot.encode(state)
  if state.saving is :saved and contents == @contents and @holds(contents) { return }
  state.saving = {
    @write(contents)
    Saving.saved
  } catch _ {
    :unsaved
  }
}
