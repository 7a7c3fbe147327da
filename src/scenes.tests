// What the scenes share. A scene runs the real server on a simulated network, disk and clock.
import json
import server/scenarios { Reply, TestClient, anonymous, as_user }

pub fn sign_up(name: Str) -> TestClient {
  as_user(name).with_login(anonymous().post("/join", "name={name}&password={name}+password", :form))
}

pub fn named(name: Str) -> Text { json.object().put("name", name).finish() }

// Returns the path of what a POST to `collection` has created.
pub fn path_of(collection: Str, reply: Reply) -> Text { "{collection}/{reply.text_at("id")}" }

pub fn new_team(owner: TestClient) -> Text {
  path_of("/teams", owner.post("/teams", named("{owner.name}'s team")))
}

pub fn add_seat(owner: TestClient, team: Str, name: Str) -> Text {
  path_of("{team}/members", owner.post("{team}/members", named(name)))
}
