// The values that several routes read, with their limits.
import error
import unicode
import server/owned

// A list's `after` and `limit`, from the query string.
pub type Paging = owned.Wanted<500>

pub type Name = Text where 1 <= it.char_count() <= 100 and it == unicode.trim(it)

// The database's unique indexes only know case, and not that an ñ can be typed in two ways.
pub fn has_name(listed: [Text], name: Str) -> Bool {
  listed.map(each => unicode.name_key(each)).has(unicode.name_key(name))
}

pub const max_quantity = 1_000_000_000
pub type Quantity = Int where 1 <= it <= max_quantity
pub type Portion = Int where 0 <= it <= max_quantity  // A quantity that may be nothing.

const code_letters = ascii_set_where(c => c is 'a'..='z' | '0'..='9' | '_')

// The name of an item or a pack in the API, such as "family_pack".
pub type Code = Text
  where 1 <= it.size <= 40 and it.bytes.all(c => code_letters.has(c)),
    "must be 1 to 40 of a-z, 0-9 and _"

// A 400 about one field of the body.
pub fn invalid(field: Str, take reason: error.Sentence) -> error.Error {
  error.with_field(error.bad_request(reason), field)
}

pub fn are_distinct<T: Key + Copy>(keys: [T]) -> Bool { Set.of(keys).size == keys.size }
