// The values that a record's fields hold.
import json { Json }

// Numbers are exact, so a bound is never missed by rounding.
pub type Number = Millionths where -max_number <= it <= max_number
pub type Millionths = Decimal(6)
pub const max_number: Millionths = 1_000_000_000_000

pub type Value = number(Number) | text(Text) | boolean(Bool)
pub Value is Json { tag = :untagged }

pub type Kind = integer | decimal | text | boolean

pub fn Kind.is_within(self, other: Kind) -> Bool {
  self == other or (self is :integer and other is :decimal)
}

pub fn Value.is_of(self, kind: Kind) -> Bool {
  match kind {
    :integer => self is :number(number) and number.units % 1_000_000 == 0
    :decimal => self is :number(_)
    :text => self is :text(_)
    :boolean => self is :boolean(_)
  }
}

// Returns the least whole number that isn't below `number`.
pub fn round_up(number: Number) -> Number {
  Millionths.units(number.units.ceil_div(1_000_000) * 1_000_000)
}

// Replies use this, since a Decimal's own JSON would give 2 as 2.000000.
pub fn Value.to_json(self) -> json.Tree {
  match self {
    :number(number) => {
      digits = number.text().without_trailing_zeros()
      :number(json.Number.of(digits) else panic("a Decimal prints as a JSON number"))
    }
    :text(text) => :text(text)
    :boolean(flag) => :bool(flag)
  }
}

// A reply may have millions of values in lists, which would take too much memory as trees.
pub fn list_json(listed: [Value]) -> json.RawJson {
  json.encode_raw(listed.map(value => value.to_json()))
}

// A set that's read from disk has spare room, which the store leaves there if it's in a Frozen. So
// a stored row passes each such set through this as it's loaded. Otherwise the data would need more
// memory after a restart than when it was accepted.
pub fn without_spare_room<T: Key + Copy + Owned>(set: Frozen<Set<T>>) -> Frozen<Set<T>> {
  Frozen.of(copy set.value)
}

test "a value is sent back as it was written" {
  written = each("0", "100", "-2.5", "0.000001", "999999999999.999999", "true", `"2"`, `""`)
  expect json.decode<Value>(written).to_json().json() == written
}

test "a number is refused sooner than rounded" {
  expect json.try_decode<Value>(each("0.0000001", "1000000000001", "1e30", "null", "[]")) is none
}
