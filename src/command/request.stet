// Reads a search's query and options from its command line.
import cli
import ../options { Options, no_limit }
import ../parser

// These may come before the index's name, or after it.
pub data Flags {
  limit: Size?,        // show only the first N matches
  any_order: Bool,     // find sums, products and relations in any order
  newest_first: Bool,  // show later articles first, with whole formulas still before parts
}

pub Flags is cli.Cli { limit as "-n --limit N" }

pub data Request { query: Text, options: Options }

// Takes the flags that come before the index's name, and all the words after it.
pub fn read(before: Flags, words: [Text]) -> Request {
  Ending { query, flags: after } = parse(words)
  Request {
    query: query.text(),
    options: Options {
      limit: after.limit else before.limit else no_limit,
      order: if before.any_order or after.any_order { :any_order } else { :as_written },
      direction: if before.newest_first or after.newest_first {
        :newest_first
      } else {
        :oldest_first
      },
    },
  }
}

// find a shape, such as '?a^2 + x'
data Ending { query: cli.AnyText, flags: Flags }

Ending is cli.Cli { query as "QUERY" }

// A query such as "-n + 1" or "-h" looks like an option. It's the query if no other word is.
fn parse(words: [Text]) -> Ending {
  parse_strictly(words) catch e {
    for at, word in words {
      if not may_be_query(word) { continue }

      // A space means nothing to a query, and no option starts with one.
      var spaced = copy words
      spaced[at] = " {word}"
      ending = parse_strictly(spaced) catch _ { continue }
      return Ending { ..ending, query: cli.AnyText(word) }
    }

    fail e
  }
}

// No option has a superscript, so a word that does is a query whose mistake should be reported.
fn may_be_query(word: Str) -> Bool {
  _ = parser.parse_query(word) catch _ { return word.chars.any(parser.is_raised_or_lowered) }
  true
}

fn parse_strictly(words: [Text]) -> Ending {
  cli.parse<Ending>("shapes search INDEX", words.map(word => word[..]))
}
