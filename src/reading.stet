// Reads journal files a chunk at a time, and parses the chunks on all cores.
import cores
import ./chunk { Chunk }
import ./dictionary
import ./journal { line_ends }
import ./source { Source }

pub const usual_chunk_size = 1 << 20

// The lines that start within some of a file's bytes.
type Piece { file: Size, start: Size, end: Size }

// Fails with chunk.Refused if any line is wrong.
pub fn gather(files: [Source], chunk_size: Size = usual_chunk_size) -> dictionary.Builder {
  require chunk_size > 0

  cores.fold(
    pieces_by_chunk(files, chunk_size),
    :in_order,
    dictionary.Builder.new(),
    pieces => parse(files, pieces),
    (edit builder, take parsed) => builder.add(parsed),
  )
}

// A large file is cut into many chunks, and small files share one.
fn pieces_by_chunk(files: [Source], chunk_size: Size) -> List<List<Piece>> {
  var chunks = List<List<Piece>>(), room = 0
  for file, contents in files {
    var start = 0
    while start < contents.size() {
      if room == 0 {
        chunks.push([])
        room = chunk_size
      }

      end = min(start + room, contents.size())
      chunks[chunks.size - 1].push(Piece { file, start, end })
      room -= end - start
      start = end
    }
  }

  chunks
}

fn parse(files: [Source], pieces: [Piece]) -> Chunk {
  var parser = chunk.Parser.new()
  for piece in pieces {
    file = files[piece.file]

    // The byte before the piece tells whether a line starts at its first.
    from = max(piece.start - 1, 0)
    var bytes = read(file, from, piece.end + usual_line_size)
    last = piece.end - 1 - from
    first = if piece.start == 0 { 0 } else { (bytes[..last].find_in(line_ends) else continue) + 1 }
    while bytes[last..].find_in(line_ends) is none {
      end = from + bytes.size
      if end == file.size() {
        bytes.push('\n')
      } else {
        bytes.append(read(file, end, end + bytes.size))
      }
    }

    last_end = last + bytes[last..].find_in_or_end(line_ends)
    parser.add(bytes[first..=last_end], starts_file: piece.start == 0)
  }

  parser.finish()
}

// So much more is read in the hope of finishing a piece's last line.
const usual_line_size = 1024

// A file that has shrunk is refused, like any that changes while it's read.
fn read(file: Source, start: Size, end: Size) -> List<u8> {
  file.read(start, min(end, file.size()) - start) else fail chunk.Refused {}
}
