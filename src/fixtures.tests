// Builds the parts of an index, for the tests of the steps that come after them.
import ./chunk { Chunk }
import ./dictionary { Builder, Dictionary }
import ./sharing

// Makes a chunk of each text.
pub fn built(
  texts: [Text],
  bucket_size: Size = sharing.usual_bucket_size,
) -> (Dictionary, List<Chunk>) {
  var builder = Builder.new()
  for text in texts {
    var reader = chunk.Parser.new()
    reader.add("{text}\n", starts_file: false)
    builder.add(reader.finish())
  }

  builder.finish(bucket_size)
}
