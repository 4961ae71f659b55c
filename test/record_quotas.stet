// Gives a hotel all the records that it may have, in the shapes that are slowest to count, and
// several full pages of waivers that they need. Every count must still come, and be exact.
import json
import tasks
import ./bodies { Exemption, hotel, waivable, with_waivers }
import ./driver { Client, check }

const record_count = 20_000

// At 24 bytes for each value, 20,000 records with this many take nearly a hotel's 50 MB.
const field_count = 104

// Reads the hotel's whole list, in the largest pages.
fn counts(admin: Client, hotel_id: Int) -> List<Int> {
  var found = List<Int>(), from = ""
  loop {
    page = admin.get("/hotels/{hotel_id}/waivers?limit=500&from={from}")
    found += page.at("items").list(waiver => waiver.at("needed_by").int())
    from = page.at("next").opt_text() else return found
  }
}

fn check_grant(admin: Client, hotel_id: Int) {
  first = admin.get("/hotels/{hotel_id}/waivers?limit=1").at("items").item(0).at("rule")
  path: Url = "/hotels/{hotel_id}/waivers/{first.at("id").text()}"
  replaced = admin.call("PUT", path, `{"reason":"Old"}`, 200)
  check(replaced.at("needed_by").int() == record_count, "a grant counts every record")
}

// Each record has as many values as fit, and eight chains waive four rules on each field.
fn try_most_values(admin: Client) {
  admin.put("/hotels/0", hotel(0, 0), 201)
  fields = List.filled_by(field_count, i => i.zero_pad(3))
  for field in fields {
    admin.put("/standards/group/room/{field}", `{"kind":"integer"}`, 200)
  }

  record = json.object().put("values", Map.of(fields, field => (field, 0))).finish()
  _ = tasks.map_index(record_count, 32, i => admin.put("/hotels/0/records/room/{i}", record, 201))

  demands = with_waivers(
    `{"min":1,"max":-1,"choices":[1],"fixed":1}`,
    waivable[1..].map(restriction => Exemption { hotel: "0", restriction }),
  )

  for chain in 1..=8 {
    _ = tasks.map(fields, 16, field => {
      admin.put("/standards/chain:{chain}/room/{field}", demands, 200)
    })
  }

  check(counts(admin, 0) == List.filled(8 * 4 * field_count, record_count), "every record counts")
  check_grant(admin, 0)
}

// The hotel's 50 MB are all in one field, and this many countries' waivers each have to look every
// value up in a list and in an allowance. Those are short, since long ones would end the page
// early.
pub fn try_longest_values(admin: Client, country_count: Int) {
  admin.put("/hotels/1", hotel(0, 0), 201)
  admin.put("/standards/group/amenity/notes", `{"kind":"text"}`, 200)
  demands = json.object().put("choices", List.filled_by(12, i => "choice {i}")).finish()
  grant = json.object().put("reason", "Old").put("allow", List.filled_by(12, i => "{i}")).finish()
  _ = tasks.map_index(country_count, 16, i => {
    admin.put("/countries/other-{i}", `{"name":"Country"}`, 201)
    rule = admin.add_rule("/standards/country:other-{i}/amenity/notes", demands, "choices")
    admin.put("/hotels/1/waivers/{rule}", grant, 201)
  })

  _ = tasks.map_index(record_count, 32, i => {
    values = json.object().put("notes", if i == 0 { "0" } else { i.zero_pad(2_470) })
    record = json.object().object("values", values).finish()
    admin.put("/hotels/1/records/amenity/{i}", record, 201)
  })

  check(counts(admin, 1) == List.filled(country_count, 1), "just one record is allowed")
  check_grant(admin, 1)
}

fn main() {
  server = driver.start()
  admin = driver.log_in()
  admin.add_catalogs()
  try_most_values(admin)

  // slow/record_quotas_with_a_full_page.stet fills the largest page.
  try_longest_values(admin, 100)
  driver.stop(server)
}
