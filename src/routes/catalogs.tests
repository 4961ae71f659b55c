import server/scenarios { anonymous, kill, start }
import ../scenes { log_in, sign_up, with_server }

test "only an administrator adds a chain, and it survives a crash" with scenarios {
  with_server(() => {
    admin = log_in("root")
    expect anonymous().put("/chains/lux", `{"name":"Lux"}`).status() == 401
    expect sign_up("ann").put("/chains/lux", `{"name":"Lux"}`).status() == 403
    expect admin.put("/chains/LUX", `{"name":"Lux"}`).status() == 400
    expect admin.put("/chains/lux", `{"name":"Lux"}`).status() == 201

    kill()
    start([])
    expect admin.put("/chains/lux", `{"name":"Luxe"}`).status() == 200
  })
}
