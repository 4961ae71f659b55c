// How things are named.

// The id of a chain, a country, a hotel, a record type, a field or a record. There's only one way
// to spell each, so "FR" and "fr" can't become two countries.
pub type Slug = Text where is_slug(it), "must be 1 to 64 of a-z, 0-9, - and _"

fn is_slug(text: Str) -> Bool {
  1 <= text.size <= 64 and text.bytes.all(byte => byte is 'a'..='z' | '0'..='9' | '-' | '_')
}

// A name for people to read.
pub type Title = Text where 1 <= it.char_count() <= 200

// Why a waiver was granted.
pub type Reason = Text where 1 <= it.char_count() <= 2_000

expect is_slug("room_101-a")
expect not is_slug(each("", "FR", "a b", "a:b", "é"))
