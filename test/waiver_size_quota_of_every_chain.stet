// Has every chain grant large waivers until its own quota or the server's 1 GB stops it. The built
// server must start again with the same settings, and have them all.
import ./bodies { naming_records }
import ./driver { chain_count, check }

const hotel_count = 2_100  // That's more than a chain's quota has room for.

fn main() {
  var server = driver.start("1G")
  var admin = driver.log_in()
  admin.add_catalogs()
  admin.add_area()
  admin.add_hotels(hotel_count)
  offices = List.filled_by(chain_count, i => {
    (
      admin.appoint("chain{i}", "chain:{i}"),
      admin.add_rule("/standards/chain:{i}/room/area", `{"min":30}`, "min"),
    )
  })

  granted = offices.map(((manager, rule)) => {
    (
      rule,
      manager.put_until_refused(
        naming_records(1_142),
        [409, 507],
        i => "/hotels/{i}/waivers/{rule}",
      ),
    )
  })

  driver.stop(server)
  server = driver.start("1G")
  admin = driver.log_in()
  for i in 0..hotel_count {
    expected = granted.filter(((_, count)) => i < count).map(((rule, _)) => rule)
    check(admin.waived_at(i) == expected, "every accepted waiver is there")
  }

  _ = admin.call("DELETE", "/hotels/0/waivers/{granted[0].0}", "", 204)
  driver.stop(server)
}
