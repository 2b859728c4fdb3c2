// The values that several routes read, with their limits.
import server/owned

// A list's `after` and `limit`, from the query string.
pub type Paging = owned.Wanted<500>

pub type Name = Text where 1 <= it.char_count() <= 100 and it == it.trim()
