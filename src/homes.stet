// The folder that one index is in.
//
// A path can come to lead to another index at any moment, by a `mv` or a changed link. So it's
// followed once, and from then on the index's files are reached through the open folder.
import file_details
import io
import system

pub const pages_name = "pages"

pub type Access = reading | writing

pub data NoIndex { folder: Text }

// The index was removed while it was in use, and another may have taken its place.
pub data Removed { folder: Text }

pub type Home {
  pub readonly name: Text,
  pub readonly access: Access,
  pub readonly pages: io.File,  // This file is what makes it one index and not another.
  way_in: WayIn,
}

// A folder can't be opened by someone who may enter it but not list it. They can still read the
// index by its path, since `confirm` notices if that has come to lead to another.
type WayIn = held(io.Folder) | by_path(Path)

// Opens the index that the path leads to now.
pub fn find(path: Path, access: Access) -> Home {
  name = path.display()
  {
    way_in = way_into(path, access)
    Home { name, access, pages: way_in.open(pages_name, access), way_in }
  } catch io.Error { reason: :missing, .. } {
    // The folder that was opened may have just been emptied, with another index put at its path.
    // So this looks again by the path, before it says that there's none.
    if io.stat("{path}/{pages_name}") is none { fail NoIndex { folder: name } }
    fail Removed { folder: name }
  }
}

fn way_into(path: Path, access: Access) -> WayIn {
  if access is :writing { return :held(io.Folder.open_to_edit(path)) }
  :held(io.Folder.open_to_read(path) catch io.Error { reason: :denied, .. } {
    return :by_path(path)
  })
}

fn WayIn.open(self, name: Str, access: Access) -> io.File {
  match self {
    :held(folder) if access is :writing => folder.open_to_write(name, create: false)
    :held(folder) => folder.open(name)
    :by_path(path) => io.open("{path}/{name}")
  }
}

// Opens one of the folder's files, or returns none if it's missing.
pub fn Home.open(self, name: Str, access: Access) -> io.File? {
  @way_in.open(name, access) catch io.Error { reason: :missing, .. } { return none }
}

// The open folder, for changing it.
pub fn Home.folder(self) -> read io.Folder {
  match @way_in {
    :held(folder) => folder
    :by_path(path) => fail io.error(path, :denied)
  }
}

// Opens the same index again, wherever it is now. A turn is a lock on the open pages that lasts
// until they're closed, so each turn needs a home of its own.
pub fn Home.again(self) -> Home {
  pages = @open(pages_name, @access) else fail Removed { folder: @name }
  @confirm_is_pages(pages.stat())

  // An open folder has one owner, and its path may lead elsewhere by now. `io` can't open a folder
  // from itself, since `subfolder` needs a name, so this asks the disk.
  folder = match system.Disk.open(:below(@folder().handle.id(), []), :read, :default) {
    :ok(handle) => file_details.folder_of(io.File.of(handle, @name))
    :failed(reason) => fail @folder().error("", reason)
  }

  Home { name: @name, access: @access, pages, way_in: :held(folder) }
}

// Fails unless the folder still has this index, so that what was found there belongs to it.
pub fn Home.confirm(self) {
  @confirm_is_pages(match @way_in {
    :held(folder) => folder.stat(pages_name)
    :by_path(path) => io.stat("{path}/{pages_name}")
  })
}

// Fails unless what was found under the pages' name is the file that this home has open.
fn Home.confirm_is_pages(self, found: system.Stat?) {
  if not (found is some(stat) and stat.is_same_file(@pages.stat())) {
    fail Removed { folder: @name }
  }
}

// Until the result is dropped, `create` can't make another index in the folder, even if it's
// emptied.
pub fn Home.hold(self) -> io.Lock {
  lock = @folder().lock(shared: true)
  @confirm()
  lock
}
