// The file that a game is kept in. No other module touches the disk.
import file_details
import io
import ./app { App }
import ./progress { Flaw, Progress }

// No other game can use the file until this is dropped.
pub type SaveFile { path: Path, lock: io.Lock }

pub type Refusal = in_use | unreadable(io.Error) | unwritable(io.Error) | flawed(Flaw)

pub fn Refusal.message(self) -> Text {
  match self {
    :in_use => "another game is using it"
    :unreadable(e) => "can't read it: {e.reason}"
    :unwritable(e) => "can't save there: {e.unquoted()}"
    :flawed(flaw) => flaw.message
  }
}

// A save is about 1 KB. This keeps a huge file that's named by mistake out of memory.
const max_bytes = 1 << 20

// Returns the game that's saved at `name`, which is in `folder`, or a new one if there's no file.
// Fails with a Refusal.
pub fn open(folder: Path, name: Path) -> (SaveFile, App) {
  file = reserve(folder, name)
  contents = file.read()
  app = if contents is some(saved) {
    App.resume(progress.decode(saved)) catch flaw { fail Refusal.flawed(flaw) }
  } else {
    App.new()
  }

  // The only sure way to know that saving works is to do it. This leaves things as they were.
  {
    io.save(file.path, contents else progress.encode(app.progress()).into_bytes())
    if contents is none { io.remove(file.path) }
  } catch e {
    fail Refusal.unwritable(e)
  }

  (file, app)
}

fn reserve(folder: Path, name: Path) -> SaveFile {
  // Reading a pipe or a device might never end.
  found = io.stat(name) catch e { fail Refusal.unreadable(e) }
  if found is some(stat) and stat.kind is not :file { fail Refusal.flawed(:not_a_save) }

  // Each save is a new file, so the lock is on one beside it. Two games that reach the save by
  // different links have to meet at the same lock.
  {
    io.make_folders(folder)
    path = file_details.resolve_link(name)
    SaveFile { lock: io.lock("{path}.lock", 0s), path }
  } catch e {
    fail if e.reason is :busy { Refusal.in_use } else { Refusal.unwritable(e) }
  }
}

fn SaveFile.read(self) -> List<u8>? {
  io.read(@path, max_bytes) catch e {
    if e.reason is :missing { return none }
    fail if e.reason is :too_large { Refusal.flawed(:not_a_save) } else { Refusal.unreadable(e) }
  }
}

// What the latest save tried to write, and why it failed, if it did.
pub type Saver { tried: Progress, pub readonly failure: io.Error? = none }

// `opened` is the progress that the file already stands for.
pub fn Saver.new(take opened: Progress) -> Saver { Saver { tried: opened } }

pub fn Saver.save_if_changed(edit self, file: SaveFile, take latest: Progress) {
  if latest != @tried { @save(file, latest) }
}

// This is for the end of a sitting, when there'll be no later change to try again with.
pub fn Saver.save_if_behind(edit self, file: SaveFile, take latest: Progress) {
  if latest != @tried or @failure is not none { @save(file, latest) }
}

fn Saver.save(edit self, file: SaveFile, take latest: Progress) {
  @tried = latest
  @failure = none
  io.save(file.path, progress.encode(@tried)) catch e { @failure = e }
}
