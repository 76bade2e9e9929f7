// Reads a journal file, in which a line such as "[Title]" starts an article, and each line after it
// is a formula. Blank lines are skipped, and so are those that start with "#".
import ./formats { is_printable }
import ./notation { Symbol }
import ./parser
import ./plain/index

pub const byte_order_mark = "\u{feff}"

// Either of these ends a line, and the pair CR LF is one end.
pub const line_ends = ascii_set("\r\n")

// Lines and columns count from 1.
pub data Mistake { line: Int, column: Int, message: Text }

type Line = heading(title: Str) | formula([Symbol])

// Returns the first mistake in each line that has one.
pub fn check(file: [u8]) -> List<Mistake> {
  read(file, _ => {})
}

// The same, and adds the file's articles to a plain index.
pub fn add_to(edit builder: index.Builder, file: [u8]) -> List<Mistake> {
  read(file, line => match line {
    :heading(title) => builder.begin_article(title)
    :formula(symbols) => builder.add_formula(symbols)
  })
}

fn read(file: [u8], visit: fn(Line)) -> List<Mistake> {
  var mistakes = List<Mistake>(), is_in_article = false
  var rest = file.strip_prefix(byte_order_mark) else file, line = 1
  while not rest.is_empty() {
    (bytes, after) = rest.cut_in(line_ends)
    read_line(bytes, line, edit is_in_article, visit) catch mistake { mistakes.push(mistake) }
    rest = rest[bytes.size..].strip_prefix("\r\n") else after else []
    line += 1
  }

  mistakes
}

fn read_line(bytes: [u8], line: Int, edit is_in_article: Bool, visit: fn(Line)) {
  text = bytes.utf8() else fail in_whole(line, "this line isn't UTF-8")
  trimmed = text.trim()
  if trimmed.is_empty() or trimmed.starts_with("#") { return }

  if trimmed.strip_prefix("[") is some(heading) {
    // The article starts even if its heading is wrong, so that its formulas aren't blamed too.
    is_in_article = true
    visit(:heading(title_of(heading)))
    if heading_mistake(heading) is some(message) { fail in_whole(line, message) }
    return
  }

  if not is_in_article {
    fail in_whole(line, "expected an article's [title] before this formula")
  }

  symbols = parser.parse_formula(text) catch e {
    fail Mistake { line, column: e.column, message: e.message }
  }

  visit(:formula(symbols))
}

// In each of these, `heading` is what follows the "[".
pub fn title_of(heading: Str) -> Str { heading.trim_suffix("]").trim() }

pub fn heading_mistake(heading: Str) -> Str? {
  if opens_again(heading) {
    return "a title can't have a \"[\" after its first is closed, and a formula can't have square brackets"
  }

  title = heading.strip_suffix("]") else return "expected \"]\" at the end of the title"
  if title.is_blank() { return "the title is empty" }
  if not is_printable(title.trim()) { return "the title has a control character" }
  none
}

// Whether it's like "[x,y] = -[y,x]", which is likelier to be a formula than a title.
fn opens_again(heading: Str) -> Bool {
  var depth = 1
  for at, byte in heading.bytes {
    depth += Int(byte == '[') - Int(byte == ']')
    if depth == 0 { return heading.bytes[at..].has('[') }
  }

  false
}

fn in_whole(line: Int, message: Str) -> Mistake { Mistake { line, column: 1, message } }
