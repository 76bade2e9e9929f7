import system { FakeDisk }

with Fs, Disk, FileInfo, FileControl = FakeDisk.new()

test "a file reads the same whether it's opened or held" {
  io.save("file", "0123456789")
  largest_held = each(9, 10)
  var file = open("file", largest_held), buffer = [u8(0); 3]
  expect (file is :held(_)) == (largest_held == 10)
  expect file.size() == 10 and not file.has_changed()
  expect file.read(7, 3) == copy "789".bytes
  expect file.read(8, 3) is none
  expect file.read_into(1, edit buffer) and buffer[..] == "123".bytes
  expect not file.read_into(8, edit buffer)
  file.hold("file")
  expect file.held_bytes() == "0123456789".bytes
}

test "a file that grows while it's open has changed, and is read again when it's held" {
  io.save("file", "[Title]\n")
  var file = open("file", 0)
  io.append_lines("file", "x\n")
  expect file.has_changed()
  file.hold("file")
  expect file.held_bytes() == "[Title]\nx\n".bytes and not file.has_changed()
}
