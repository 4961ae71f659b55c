// Fills the built server's memory. It must start again with the same settings, and go on working.
import io
import json
import ./bodies { four_digit_ids, naming_records }
import ./driver { Client, chain_count }

// Each kind of collection that a caller can have the server keep.
type Filling = named_records | allowed_texts | allowed_numbers | choices | record_values

// Just past a power of two, a collection that has grown by doubling has the most spare room. A rule
// can't list over 500.
fn Filling.size(self) -> Int {
  if self is :choices { 257 } else { 1_025 }
}

fn Filling.body(self) -> Text {
  texts = four_digit_ids(@size())
  grant = json.object().put("reason", "x")
  match self {
    :named_records => naming_records(@size())
    :allowed_texts => grant.put("allow", texts).finish()
    :allowed_numbers => grant.put("allow", List.filled_by(@size(), i => i)).finish()
    :choices => json.object().put("kind", "text").put("choices", texts).finish()
    :record_values => json.object().put("values", Map.of(texts, name => (name, name))).finish()
  }
}

// Adds the fields that a record needs, and returns a rule of each chain's to waive.
fn Filling.prepare(self, admin: Client) -> List<Text> {
  if self is :record_values {
    for name in four_digit_ids(@size()) {
      admin.put("/standards/group/amenity/{name}", `{"kind":"text"}`, 200)
    }
  }

  demands = if self is :allowed_numbers {
    `{"kind":"integer","fixed":0}`
  } else {
    `{"kind":"text","fixed":""}`
  }

  List.filled_by(
    chain_count,
    i => admin.add_rule("/standards/chain:{i}/amenity/brand", demands, "fixed"),
  )
}

// These are spread out, so that no quota is reached.
fn Filling.path(self, rules: [Text], i: Int) -> Url {
  match self {
    :choices => "/standards/chain:{i % chain_count}/amenity/list{i}"
    :record_values => "/hotels/0/records/amenity/{i}"
    else => "/hotels/{i / chain_count}/waivers/{rules[i % chain_count]}"
  }
}

fn save_room(id: Int) {
  driver.log_in("paris").put("/hotels/0/records/room/{id}", `{"values":{"area":40}}`, 201)
}

// With a tenth of the data removed again, there's room to work, and a restart mustn't use it up.
fn try_filling(filling: Filling) {
  Console.print("Filling the memory with {filling}")
  io.remove_tree("data")
  var server = driver.start("160M")
  admin = driver.log_in()
  admin.add_catalogs()
  admin.add_area()
  admin.add_hotels(300)
  manager = admin.appoint("paris", "hotel:0")
  person = manager.get("/me").at("id").text()
  for i in 0..chain_count { admin.put("/people/{person}/posts/chain:{i}", "", 204) }
  rules = filling.prepare(admin)
  count = manager.put_until_refused(filling.body(), [507], i => filling.path(rules, i))
  kept = count - count / 10
  for i in kept..count { _ = admin.call("DELETE", filling.path(rules, i), "", 204) }
  save_room(1)

  driver.stop(server)
  server = driver.start("160M")
  save_room(2)

  // An administrator's changes may go on into the server's reserve.
  _ = admin.put_until_refused(filling.body(), [507], i => filling.path(rules, kept + i))
  driver.stop(server)
  server = driver.start("160M")
  _ = driver.log_in().call("DELETE", filling.path(rules, 0), "", 204)
  driver.stop(server)
}

fn main() {
  for filling in Filling.all { try_filling(filling) }
}
