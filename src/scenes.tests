// What the tests that run the whole server share.
import json
import server/scenarios { Reply, TestClient, anonymous, as_user }
import ./main

pub fn with_server(scene: fn()) {
  scenarios.run(main.main, settings: ["ADMIN_NAME=root", "ADMIN_PASSWORD=a long secret"], scene)
}

fn enter(path: Str, name: Str) -> Reply {
  anonymous().post(path, "name={name}&password=a+long+secret", :form)
}

pub fn sign_up(name: Str) -> TestClient { as_user(name).with_login(enter("/join", name)) }

pub fn log_in(name: Str) -> TestClient { as_user(name).with_login(enter("/login", name)) }

pub fn id_of(client: TestClient) -> Text { client.get("/me").text_at("id") }

// Signs someone up, and appoints them to a post.
pub fn manager(admin: TestClient, name: Str, post: Str) -> TestClient {
  client = sign_up(name)
  expect admin.put("/people/{id_of(client)}/posts/{post}", "").status() == 204
  client
}

pub fn place_hotel(admin: TestClient, id: Str, chain: Str, country: Str) -> Reply {
  body = json.object().put("name", id).put("chain", chain).put("country", country)
  admin.put("/hotels/{id}", body.finish())
}

// Makes a group with no rules yet, and returns its administrator. Paris and Nice are Lux hotels in
// France, and Osaka is an Inn in Japan.
pub fn set_up_group() -> TestClient {
  admin = log_in("root")
  for path in ["/types/room", "/chains/lux", "/chains/inn", "/countries/fr", "/countries/jp"] {
    expect admin.put(path, `{"name":"A name"}`).status() == 201
  }

  expect place_hotel(admin, "paris", "lux", "fr").status() == 201
  expect place_hotel(admin, "nice", "lux", "fr").status() == 201
  expect place_hotel(admin, "osaka", "inn", "jp").status() == 201
  admin
}
