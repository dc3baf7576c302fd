import system { FakeDisk }
import ./homes

with Fs, Disk, FileInfo, FileControl = FakeDisk.new()

pub fn store_to_write(folder: Path) -> Store {
  Store(pages.open_to_write(homes.find(folder, :writing), magic))
}

pub fn store_to_read(folder: Path) -> Store { Store(pages.open_to_read(folder)) }

fn new_store() -> Store {
  create("index")
  store_to_write("index")
}

fn block_of(size: Int) -> List<u8> { List.filled_by(size, i => u8(i % 251)) }

test "a block of any size is there after a commit" {
  block = block_of(each(1, capacity - 1, capacity, capacity + 1, 3 * capacity))
  {
    var store = new_store()
    expect store.root() is none
    store.set_root(store.add(block))
    store.commit()
  }

  store = store_to_read("index")
  expect store.read(try store.root()) == block
  expect store.page_count() == 1 + block.size.ceil_div(capacity)
}

test "freed pages are used again before the file grows" {
  var store = new_store()
  freed = store.add(block_of(3 * capacity))
  kept = store.add("kept")
  store.free(freed)
  expect store.free_pages().size == 3

  reused = store.add(block_of(4 * capacity))
  expect store.page_count() == 6 and store.free_pages().is_empty()
  expect store.read(reused) == block_of(4 * capacity) and store.read(kept) == "kept".bytes
}

test "a chain that loops is refused" {
  var store = new_store()
  number = store.add("a")
  store.write_page(number, number, "a")
  expect store.read(number) fails Damaged { .. }
}

test "a page that's in use isn't handed out, even if the free pages lead to it" {
  var store = new_store()
  kept = store.add("kept")
  store.header.first_free = kept
  expect store.add("new") fails Damaged { what: "free page 1 is in use" }
  expect store.read(kept) == "kept".bytes
}

test "a page that says it holds more than fits is refused" {
  var store = new_store()
  number = store.add("a")
  store.file.write(number, [0, 0, 0, 0, 0, 0, 0, 0, 0xff, 0xff])
  expect store.read(number) fails Damaged { what: "page 1 is malformed" }
}

test "a file of another format is refused" {
  pages.create("index", "kwindex3")
  expect store_to_read("index") fails Damaged { what: "its format is unknown" }
}
