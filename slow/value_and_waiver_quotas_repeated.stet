// Asks for the largest standard 16 times, and 16 more after a restart. Run it as
// hotel_rule_and_record_quotas.stet says.
import ../test/value_and_waiver_quotas { ask_for_standard }

fn main() { ask_for_standard(16) }
