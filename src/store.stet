// Stores blocks of bytes of any size, each in a chain of pages, and reuses the pages of freed ones.
// A block usually fits in one page. The chains are there so that no set is too long to store.
//
//   page 0          the magic (8 bytes), the number of pages, the first free page and the root
//                   (8 bytes each)
//   any other page  the next page in its chain (8 bytes), how many bytes it holds (2), and those
//
// The free pages form one more chain. Page 0 is in no chain, so a link of 0 stands for none.
import ./pages { Damaged, PageFile, PageNumber }

pub const magic = "kwindex2"

// This has the same layout, but its words were split only at spaces, so a search could miss them.
const old_magic = "kwindex1"

const link_size = 10

// The most bytes that fit in one page.
pub const capacity = pages.body_size - link_size

data Header { page_count: PageNumber = 1, first_free: PageNumber = 0, root: PageNumber = 0 }

pub data OldIndex { folder: Text }

pub type Store { file: PageFile, header: Header }

pub fn create(folder: Path) { pages.create(folder, Header {}.encode()) }

// Refuses a file of the old format.
pub fn Store.new(take file: PageFile) -> Store {
  claim if succeeds {
    any PageFile.read(_, number) returned body { number == 0 and body.starts_with(magic) }
  }

  body = file.read(0)
  if body.starts_with(old_magic) { fail OldIndex { folder: file.home.name } }
  Store { file, header: header_in(body) }
}

pub fn Store.of_either_format(take file: PageFile) -> Store {
  Store { header: header_in(file.read(0)), file }
}

fn header_in(body: [u8]) -> Header {
  decode_header(body) else fail Damaged { what: "its format is unknown" }
}

pub fn Store.page_count(self) -> Int { @header.page_count }

// The block from which all the others can be found, or none if there are no blocks.
pub fn Store.root(self) -> PageNumber? {
  if @header.root == 0 { none } else { @header.root }
}

pub fn Store.set_root(edit self, root: PageNumber?) { @header.root = root else 0 }

// Returns the block's first page, by which it's known.
pub fn Store.add(edit self, block: [u8]) -> PageNumber {
  require not block.is_empty()

  // It writes only to pages that it has just been given, and leaves none of them empty.
  claim before Store.write_page(_, number, _, contents) {
    last Store.allocate returned number and not contents.is_empty()
  }

  var next: PageNumber = 0
  for at in reverse 0..block.size.ceil_div(capacity) {
    number = @allocate()
    @write_page(number, next, block.chunk_up_to(at, capacity))
    next = number
  }

  next
}

pub fn Store.read(self, first: PageNumber) -> List<u8> {
  var block = List<u8>()
  @walk_chain(first, (_, contents) => block.extend(contents))
  block
}

pub fn Store.free(edit self, first: PageNumber) {
  for number in @pages_of(first) {
    @write_page(number, @header.first_free, [])
    @header.first_free = number
  }
}

pub fn Store.pages_of(self, first: PageNumber) -> List<PageNumber> {
  var numbers = List<PageNumber>()
  @walk_chain(first, (number, _) => numbers.push(number))
  numbers
}

pub fn Store.free_pages(self) -> List<PageNumber> { @pages_of(@header.first_free) }

// Saves everything that has changed since the last commit, or none of it.
pub fn Store.commit(edit self) {
  @file.write(0, @header.encode())
  @file.commit()
}

fn Store.allocate(edit self) -> PageNumber {
  // It never hands out a page that holds part of a block, even if the chain of free pages is wrong.
  claim if succeeds {
    (result == old @header.page_count and @header.page_count == result + 1)
      or (result != 0
        and any Store.read_page(_, number) returned page {
          number == result and page.contents.is_empty()
        })
  }

  number = @header.first_free
  if number == 0 {
    @header.page_count += 1
    return @header.page_count - 1
  }

  page = @read_page(number)
  if not page.contents.is_empty() { fail Damaged { what: "free page {number} is in use" } }
  @header.first_free = page.next
  number
}

fn Store.walk_chain(self, first: PageNumber, visit: fn(PageNumber, [u8])) {
  var number = first, length = 0
  while number != 0 {
    length += 1
    if length >= @header.page_count { fail Damaged { what: "page {first}'s chain has no end" } }
    page = @read_page(number)
    visit(number, page.contents)
    number = page.next
  }
}

data Page { next: PageNumber, contents: List<u8> }

fn Store.read_page(self, number: PageNumber) -> Page {
  decode_page(@file.read(number)) else fail Damaged { what: "page {number} is malformed" }
}

fn decode_page(body: [u8]) -> Page? {
  contents = try body.slice(link_size, link_size + Int(try body.le16(8)))
  Page { next: try pages.number_at(body, 0), contents: copy contents }
}

fn Store.write_page(edit self, number: PageNumber, next: PageNumber, contents: [u8]) {
  @file.write(number, encode_page(next, contents))
}

fn encode_page(next: PageNumber, contents: [u8]) -> List<u8> {
  concat([u64(next).le_bytes(), u16(contents.size).le_bytes(), contents])
}

fn Header.encode(self) -> List<u8> {
  var body = copy magic.bytes
  for number in [@page_count, @first_free, @root] { body.put_le64(u64(number)) }
  body
}

fn decode_header(body: [u8]) -> Header? {
  numbers = try (body.strip_prefix(magic) else body.strip_prefix(old_magic))
  Header {
    page_count: try pages.number_at(numbers, 0),
    first_free: try pages.number_at(numbers, 8),
    root: try pages.number_at(numbers, 16),
  }
}

// A page and the header read back as they were written, whatever they're padded with.
pub proof fn page_reads_back(next: PageNumber, contents: [u8], body: [u8]) {
  require contents.size <= capacity, body.starts_with(encode_page(next, contents))
  claim decode_page(body) is some(page) and page.next == next and page.contents == contents
}

pub proof fn header_reads_back(
  page_count: PageNumber,
  first_free: PageNumber,
  root: PageNumber,
  body: [u8],
) {
  spec header = Header { page_count, first_free, root }

  require body.starts_with(header.encode())

  claim decode_header(body) == header
}
