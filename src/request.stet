// Reads what follows the index's name in a search's command line.
import cli
import ./parser

// find a shape, such as '?a^2 + x'
pub data Request {
  query: cli.AnyText,
  limit: Size?,        // show only the first N matches
  any_order: Bool,     // find sums, products and relations in any order
  newest_first: Bool,  // show later articles first, with whole formulas still before parts
}

Request is cli.Cli {
  query as "QUERY",
  limit as "-n --limit N",
  any_order as "--any-order",
  newest_first as "--newest-first"
}

// A query such as "-n + 1" or "-h" looks like an option. It's the query if no other word is.
pub fn parse(words: [Text]) -> Request {
  parse_strictly(words) catch e {
    for at, word in words {
      if not may_be_query(word) { continue }

      // A space means nothing to a query, and no option starts with one.
      var spaced = copy words
      spaced[at] = " {word}"
      request = parse_strictly(spaced) catch _ { continue }
      return Request { ..request, query: cli.AnyText(word) }
    }

    fail e
  }
}

// No option has a superscript, so a word that does is a query whose mistake should be reported.
fn may_be_query(word: Str) -> Bool {
  _ = parser.parse_query(word) catch _ { return word.chars.any(parser.is_raised_or_lowered) }
  true
}

fn parse_strictly(words: [Text]) -> Request {
  cli.parse<Request>("shapes search INDEX", words.map(word => word[..]))
}
