// What the tests that run the whole server share.
import server/scenarios { Reply, TestClient, anonymous, as_user }
import ./main

pub fn with_server(scene: fn()) {
  scenarios.run(main.main, settings: ["ADMIN_NAME=root", "ADMIN_PASSWORD=a long secret"], scene)
}

fn enter(path: Str, name: Str) -> Reply {
  anonymous().post(path, "name={name}&password=a+long+secret", :form)
}

pub fn sign_up(name: Str) -> TestClient { as_user(name).with_login(enter("/join", name)) }

pub fn log_in(name: Str) -> TestClient { as_user(name).with_login(enter("/login", name)) }
