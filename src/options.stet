// What a search is asked for, besides its query.
import ./recency { Direction }

pub const no_limit: Size = 1 << 56

pub type Order = as_written | any_order

pub data Options {
  limit: Size = no_limit,  // how many matches are shown. The rest are only counted
  order: Order = :as_written,
  direction: Direction = :oldest_first,
}
