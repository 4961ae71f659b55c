// What the tests that run the whole server share.
import json
import server/scenarios { Reply, TestClient, anonymous, as_user }
import ./main

pub fn with_server(scene: fn()) {
  scenarios.run(main.main, settings: ["ADMIN_NAME=root", "ADMIN_PASSWORD=a long secret"], scene)
}

fn enter(path: Str, name: Str) -> Reply {
  anonymous().post(path, "name={name}&password=a+long+secret", :form)
}

pub fn sign_up(name: Str) -> TestClient { as_user(name).with_login(enter("/join", name)) }

pub fn log_in(name: Str) -> TestClient { as_user(name).with_login(enter("/login", name)) }

pub fn id_of(client: TestClient) -> Text { client.get("/me").text_at("id") }

// Signs someone up, and appoints them to a post.
pub fn manager(admin: TestClient, name: Str, post: Str) -> TestClient {
  client = sign_up(name)
  expect admin.put("/people/{id_of(client)}/posts/{post}", "").status() == 204
  client
}

pub fn place_hotel(admin: TestClient, id: Str, chain: Str, country: Str) -> Reply {
  body = json.object().put("name", id).put("chain", chain).put("country", country)
  admin.put("/hotels/{id}", body.finish())
}

// Makes a group with no rules yet, and returns its administrator. Paris and Nice are Lux hotels in
// France, and Osaka is an Inn in Japan.
pub fn set_up_group() -> TestClient {
  admin = log_in("root")
  for path in ["/types/room", "/chains/lux", "/chains/inn", "/countries/fr", "/countries/jp"] {
    expect admin.put(path, `{"name":"A name"}`).status() == 201
  }

  expect place_hotel(admin, "paris", "lux", "fr").status() == 201
  expect place_hotel(admin, "nice", "lux", "fr").status() == 201
  expect place_hotel(admin, "osaka", "inn", "jp").status() == 201
  admin
}

// Sets what a source demands of one of a room's fields.
pub fn demand(client: TestClient, source: Str, field: Str, demands: Str) -> Reply {
  client.put("/standards/{source}/room/{field}", demands)
}

// Like `set_up_group`, and the group gives rooms an area and a bed.
pub fn set_up_rooms() -> TestClient {
  admin = set_up_group()
  area = `{"kind":"decimal","required":true,"min":10,"max":200}`
  bed = `{"kind":"text","required":true,"choices":["king","queen","twin"]}`
  expect demand(admin, "group", "area", area).status() == 200
  expect demand(admin, "group", "bed", bed).status() == 200
  admin
}

// Like `set_up_group`, and the group requires an area of at least 10.
pub fn set_up_area() -> TestClient {
  admin = set_up_group()
  area = `{"kind":"decimal","required":true,"min":10}`
  expect demand(admin, "group", "area", area).status() == 200
  admin
}

// `lux` is Lux's manager, and `large` is the id of Lux's minimum.
pub data Group { admin: TestClient, lux: TestClient, large: Text }

// Runs a scene after `set_up_area`, once Lux has set a minimum area of 30.
pub fn with_lux_minimum(scene: fn(Group)) {
  with_server(() => {
    admin = set_up_area()
    lux = manager(admin, "ann", "chain:lux")
    large = demand(lux, "chain:lux", "area", `{"min":30}`).text_at("rules.0.id")
    scene(Group { admin, lux, large })
  })
}

// Describes a rule in a reply, as in "chain:lux min 30".
pub fn rule_at(reply: Reply, path: Str) -> Text {
  (source, restriction) = (reply.text_at("{path}.source"), reply.text_at("{path}.restriction"))
  "{source} {restriction} {reply.json_at("{path}.value")}"
}

pub fn rules_at(reply: Reply, path: Str) -> Text {
  List.filled_by(reply.int_at("{path}.size"), i => rule_at(reply, "{path}.{i}")).join(", ")
}

pub fn rule_id(client: TestClient, source: Str, field: Str, restriction: Str) -> Text {
  listed = json.parse(client.get("/standards/{source}/room").body)
  for rule in listed.at("items").items() {
    if rule.at("field").text() == field and rule.at("restriction").text() == restriction {
      return rule.at("id").text()
    }
  }

  panic("there's no such rule")
}

pub fn waive(client: TestClient, hotel: Str, rule: Str) -> Reply {
  client.put("/hotels/{hotel}/waivers/{rule}", `{"reason":"A listed building"}`)
}

// `scope` is more members for the body, such as `"allow":22`.
pub fn waive_partly(client: TestClient, hotel: Str, rule: Str, scope: Str) -> Reply {
  client.put("/hotels/{hotel}/waivers/{rule}", `{"reason":"A listed building",` + scope + "}")
}

pub fn put_room(client: TestClient, hotel: Str, id: Str, values: Str) -> Reply {
  client.put("/hotels/{hotel}/records/room/{id}", `{"values":` + values + "}")
}
