import server/scenarios { as_user }
import ../scenes { sign_up, with_server }

test "a new password takes the old one, and ends the old session" with scenarios {
  with_server(() => {
    ann = sign_up("ann")
    expect ann.post("/password", `{"password":"a wrong guess","new_password":"another secret"}`)
        .status()
      == 403
    changed = ann.post("/password", `{"password":"a long secret","new_password":"another secret"}`)
    expect ann.get("/me").status() == 401
    expect as_user("ann").with_login(changed).get("/me").text_at("name") == "ann"
  })
}
