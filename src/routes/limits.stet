// What a request may use, where the server's defaults are too little for the quotas.
import server/http

// For a change that may search every hotel, end 100,000 waivers or remove 20,000 records. It has to
// be saved whole, and at the quotas it takes a few seconds, where the default allows one.
pub const sweeping = http.Options { cpu: 20s }
