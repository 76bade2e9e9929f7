// The two things that an index is made of: sizes, which are LEB128 varints, and blocks, which are a
// size and then that many bytes.
import leb128

// The bytes aren't something that this program wrote.
pub data Damaged {}

pub inline fn put_size(edit out: List<u8>, size: Size) { leb128.put(edit out, u64(size)) }

// Returns how many bytes a size takes.
pub inline fn length_of(size: Size) -> Size { u64(size | 1).bit_width().ceil_div(7) }

// Writes a size into room that was left for it, and moves `at` past it.
pub inline fn store_size(edit bytes: [u8], edit at: Size, size: Size) {
  var rest = size
  while rest >= 0x80 {
    bytes[at] = u8.wrap(rest) | 0x80
    at += 1
    rest >>= 7
  }

  bytes[at] = u8(rest)
  at += 1
}

pub fn put_block(edit out: List<u8>, block: [u8]) {
  put_size(edit out, block.size)
  out.extend(block)
}

// Starts a block whose size isn't known yet. Returns where its contents start, for `end_block`.
pub inline fn begin_block(edit out: List<u8>) -> Size {
  out.push(0)
  out.size
}

pub inline fn end_block(edit out: List<u8>, start: Size) {
  size = out.size - start
  if size >= 0x80 {
    more = length_of(size) - 1
    out.grow_by(more, 0)
    out.copy_items(start, start + more, size)
  }

  var at: Size = start - 1
  store_size(edit out, edit at, size)
}

// Reads from the front of `rest`.
pub data Reader { rest: [u8] }

// Returns a reader of what's at an offset that came from the index.
pub inline fn reader_at(bytes: [u8], offset: Size) -> Reader {
  if offset > bytes.size { fail Damaged {} }
  Reader { rest: bytes[offset..] }
}

pub inline fn Reader.is_done(self) -> Bool { @rest.is_empty() }

pub inline fn Reader.size(edit self) -> Size {
  var at = 0
  number = leb128.read(@rest, edit at) else fail Damaged {}
  @rest = @rest[at..]
  Size.of(number) else fail Damaged {}
}

pub inline fn Reader.bytes(edit self, count: Size) -> [u8] {
  if count > @rest.size { fail Damaged {} }
  bytes = @rest[..count]
  @rest = @rest[count..]
  bytes
}

pub inline fn Reader.block(edit self) -> [u8] {
  claim if succeeds {
    split_block(old @rest) == (result, @rest)
  } else {
    split_block(old @rest) is none
  }

  @bytes(@size())
}

// The block that some bytes start with, and what follows it.
pub spec fn split_block(bytes: [u8]) -> ([u8], [u8])? {
  claim if result is some((block, rest)) { block.size + rest.size < bytes.size }

  start = leb128.end(bytes, 0)
  if not 0 < start <= bytes.size { return none }
  end = start + leb128.first(bytes)
  if not start <= end <= bytes.size { return none }
  (bytes[start..end], bytes[end..])
}

test "what's written reads back" (size: Size, block: List<u8>) {
  var out = List<u8>()
  put_size(edit out, size)
  put_block(edit out, block)
  var reader = Reader { rest: out }
  expect reader.size() == size
  expect reader.block() == block
  expect reader.is_done()
}

test "a size is the same whether it's stored or appended" {
  size = (1 << each(0..56)) - each(0, 1)
  var appended = List<u8>(), stored = List.filled(length_of(size), u8(0)), at: Size = 0
  put_size(edit appended, size)
  store_size(edit stored, edit at, size)
  expect stored == appended and at == stored.size
}

test "a block is the same whether or not its size is known first" {
  block = List.filled_by(each(0, 127, 128, 20_000), at => u8.wrap(at))
  var whole: List<u8> = [7], gradual: List<u8> = [7]
  put_block(edit whole, block)
  start = begin_block(edit gradual)
  gradual.extend(block)
  end_block(edit gradual, start)
  expect gradual == whole
}

test "bytes that end too soon are damaged" {
  bytes: List<u8> = each([], [0x80], [3, 1, 2])
  var reader = Reader { rest: bytes }
  expect reader.block() fails Damaged {}
}
