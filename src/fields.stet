// The values that several routes read, with their limits.

pub type Name = Text where 1 <= it.char_count() <= 100 and it == it.trim()
