// What a request may use, where the server's defaults are too little for the quotas.
import system
import server/http
import server/saved_state

// For a change that may search every hotel, carry 60,000 waivers or remove 20,000 records. It has
// to be saved whole, and at the quotas it takes up to 12 s, where the default allows one.
pub const sweeping = http.Options { cpu: 30s, memory: system.no_limit }

// Removing a hotel takes about 10 ms for each source that has filled its room for waivers there,
// and there may be any number of sources. With a time limit, `cpu` bounds each stretch of the work
// and not its total.
pub const hotel_removal = http.Options { ..sweeping, time_limit: 1h }

// For a reply that may describe all of a hotel's rules and waivers, or look at all its records. The
// default's 250 ms isn't always enough even to write one out, which can't be done in slices.
pub const hotel_wide = http.Options { cpu: 30s }

// With 3,000 of the largest waivers, a hotel's standard is 135 MB of JSON, and takes nearly the
// default's 256 MiB to make.
pub const whole_standard = http.Options { ..hotel_wide, memory: 512 << 20 }

// Carried waivers are saved again in full, and a source may have more than its quota from before
// there was one. A change only rewrites or removes what's stored already, beyond its own small
// body, so it needs no limit of its own.
pub const storage = saved_state.Options { max_change_bytes: system.no_limit }
