// Has the built server count the slowest page of waivers that there can be. Run it as
// hotel_rule_and_record_quotas.stet says.
import ../test/driver
import ../test/record_quotas { try_longest_values }

fn main() {
  server = driver.start()
  admin = driver.log_in()
  admin.add_catalogs()
  try_longest_values(admin, 500)
  driver.stop(server)
}
