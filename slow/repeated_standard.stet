// Asks for the largest standard 16 times, and 16 more after a restart. Run it as largest.stet says.
import ../test/largest_standard { ask_for_standard }

fn main() { ask_for_standard(16) }
