// Has the built server count the slowest page of waivers that there can be. Run it as
// largest.stet says.
import ../test/driver
import ../test/needed_waivers { try_longest_values }

fn main() {
  server = driver.start()
  admin = driver.log_in()
  admin.add_catalogs()
  try_longest_values(admin, 500)
  driver.stop(server)
}
