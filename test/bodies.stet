// The bodies of requests that several scripts send.
import json { Json }

pub fn hotel(chain: Int, country: Int) -> Text {
  json.object().put("name", "Hotel").put("chain", "{chain}").put("country", "{country}").finish()
}

// Demands a text, out of the numbered choices that `is_chosen` picks from 500.
pub fn choice_list(is_chosen: fn(Int) -> Bool, is_required: Bool = true) -> Text {
  choices = List.filled_by(500, i => i).filter(is_chosen).map(i => i.zero_pad(120))
  json.object().put("kind", "text").put("required", is_required).put("choices", choices).finish()
}

pub const waivable: List<Text> = ["required", "min", "max", "choices", "fixed"]

pub data Exemption { hotel: Text, restriction: Text, reason: Text = "Old" }
pub Exemption is Json

pub fn with_waivers(demands: Str, exemptions: [Exemption]) -> Text {
  demands.trim_suffix("}") + `,"waivers":` + json.encode(exemptions) + "}"
}

// The ids from "1000" up. A waiver has room for 1,142.
pub fn four_digit_ids(count: Int) -> List<Text> { List.filled_by(count, i => "{1_000 + i}") }

pub fn naming_records(count: Int, reason: Str = "x") -> Text {
  json.object().put("reason", reason).put("records", four_digit_ids(count)).finish()
}

// From -99 up, this many numbers take 7,998 of the 8,000 bytes that an allowance may have.
pub const most_allowed = 1_843

// The longest reason, and the most values that fit in an allowance.
pub fn largest_grant() -> Text {
  allow = List.filled_by(most_allowed, i => i - 99)
  json.object().put("reason", "🏨".repeat(2_000)).put("allow", allow).finish()
}
