// Gives the built server all the choices that it takes. A hotel must still be able to read them.
import exec
import ./driver { Admin, check, choice_list, hotel }

const max_fields = 1_600

// Adds fields until the source has no more room, and returns how many it took.
fn fill(admin: Admin, source: Str, demands: Str) -> Int {
  for count in 0..max_fields {
    status = admin.send("PUT", "/standards/{source}/room/{count}", demands).status
    if status == 409 { return count }
    check(status == 200, "{source} can add a field")
  }

  max_fields
}

fn main() {
  server = driver.start()
  admin = driver.log_in()
  admin.add_catalogs()
  admin.put("/hotels/0", hotel(0, 0), 201)
  count = fill(admin, "chain:0", choice_list(_ => true))
  fields = admin.get("/hotels/0/standards/room").at("fields")
  check(count > 0 and fields.entries().count() == count, "the standard has every field")
  check(exec.stop(server, :term, 10s) is :exited(0), "the server stops cleanly")
}
