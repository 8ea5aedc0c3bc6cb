// The file that keeps the season between sittings. No other module touches the disk.
import file_details
import io
import settings
import system
import ./app { App, Saving }
import ./snapshot

pub type SaveFile {
  folder: Path,
  // What the file held when this copy last read or wrote it.
  contents: List<u8>? = none,
  // The progress that this copy last tried to save.
  last_tried: List<u8>? = none,
}

// A lock on the folder keeps other copies of the game out.
type FolderLock { held: io.Lock, folder: io.Stat }

// The lock is kept here until the program ends. It can't be in SaveFile, which is copied for each
// key.
type LockHolder { lock: FolderLock? = none }

fn LockHolder.keep(edit self, take lock: FolderLock) { @lock = lock }

fn LockHolder.has_lock_on(self, folder: io.Stat) -> Bool {
  @lock is some(lock) and lock.folder.is_same_file(folder)
}

shared port Locks = LockHolder { keep, has_lock_on }

default Locks = LockHolder {}

// Why the game mustn't use the file.
pub type Trouble = in_use | damaged | unreadable(system.FsError)

pub Trouble is Shown {
  fn text(self) -> LogLine {
    match self {
      :in_use => "another copy of the game is using it"
      :damaged => "it's damaged"
      :unreadable(reason) => "it can't be read ({reason})"
    }
  }
}

// Returns none if the user has no usual place for a program's state.
pub fn SaveFile.locate() -> SaveFile? {
  folder = settings.path("XDG_STATE_HOME/cows")
    else settings.path("LOCALAPPDATA/cows")
    else settings.path("HOME/.local/state/cows")
  SaveFile { folder: try folder }
}

pub fn SaveFile.path(self) -> Path { "{@folder}/season" }

// Fails for anything but an ordinary file. `io.read` would wait for ever on a named pipe.
fn SaveFile.read(self) -> List<u8>? {
  file = file_details.open_regular_file(@path()) catch io.Error { reason: :missing, .. } {
    return none
  }

  file.read_all()
}

// Makes the folder if need be, and locks it.
fn SaveFile.lock_folder(self) -> FolderLock {
  if not io.exists(@folder) { io.make_private_folders(@folder) }
  held = io.lock("{@folder}/", 0s)
  folder = io.stat(@folder) else fail io.error(@folder, :missing)
  FolderLock { held, folder }
}

// Returns the saved game, or none if there isn't one.
pub fn SaveFile.open(edit self) -> App? fails Trouble {
  Locks.keep(@lock_folder()) catch e {
    if e.reason is :busy { fail Trouble.in_use }

    // Without a folder there's no save to lose, so the game can be played unsaved.
    found = io.stat(@folder) catch _ { none }
    if found?.kind != :folder { return none }
  }

  @contents = @read() catch e { fail Trouble.unreadable(e.reason) }
  saved = snapshot.decode(try @contents) else fail Trouble.damaged
  App { ..saved, saving: :saved }
}

// Returns whether this copy has the lock on the folder that's there now.
fn SaveFile.is_locked(self) -> Bool { io.stat(@folder) is some(found) and Locks.has_lock_on(found) }

fn SaveFile.write(edit self, take contents: List<u8>) {
  if not @is_locked() {
    // Another copy may have saved a season while this one had no lock, and that mustn't be lost.
    lock = @lock_folder()
    if @read() is some(found) and found != @contents { fail io.error(@path(), :changed) }
    Locks.keep(lock)
  }

  io.save(@path(), contents)
  @contents = contents
}

// Saves the game, and notes in it whether that worked.
pub fn SaveFile.save(edit self, edit state: App, occasion: app.Occasion) {
  progress = snapshot.encode_progress(state)
  if occasion is :if_progress and progress == @last_tried { return }
  @last_tried = progress

  contents = snapshot.encode(state)
  if state.saving is :saved and contents == @contents { return }
  state.saving = {
    @write(contents)
    Saving.saved
  } catch _ {
    :unsaved
  }
}
