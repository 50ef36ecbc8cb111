// The names and values that rules are written in. None can hold a space or the protocol's
// punctuation, so they're safe to put in any line.

const max_word_size = 64

const name_bytes = ascii_set("abcdefghijklmnopqrstuvwxyz0123456789_.-")
const value_bytes = ascii_set_where(c => c is '!'..='~' and c is not '=' | ',' | '|')

pub type Name = Text where 1 <= it.size <= max_word_size and it.skip(0, name_bytes) == it.size
pub type Value = Text where 1 <= it.size <= max_word_size and it.skip(0, value_bytes) == it.size

// Settings or traits, by name.
pub type Values = Map<Name, Value>

expect Name.of("hint_price") is not none
expect Name.of(each("", "Hint", "a b", "a=b", "é", "a".repeat(65))) is none
expect Value.of(each("0.99", "-3", "en-GB", "a".repeat(64))) is not none
expect Value.of(each("", "a b", "a\r", "a=b", "a,b", "|", "a".repeat(65))) is none
