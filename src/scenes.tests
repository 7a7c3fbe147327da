// What the scenes share. A scene runs the real server on a simulated network, disk and clock.
import json
import server/scenarios { Reply, TestClient, anonymous, as_user, becomes_true }

pub fn sign_up(name: Str) -> TestClient {
  as_user(name).with_login(anonymous().post("/join", "name={name}&password={name}+password", :form))
}

pub fn named(name: Str) -> Text { json.object().put("name", name).finish() }

// Returns the path of what a POST to `collection` has created.
pub fn path_of(collection: Str, reply: Reply) -> Text { "{collection}/{reply.text_at("id")}" }

pub fn new_team(owner: TestClient) -> Text {
  path_of("/teams", owner.post("/teams", named("{owner.name}'s team")))
}

pub fn add_seat(owner: TestClient, team: Str, name: Str) -> Text {
  path_of("{team}/members", owner.post("{team}/members", named(name)))
}

// Packets 2 to 5 are held up and come together, and 1 comes twice.
pub const bursty_call = "sequence,arrival_ms\n0,0\n1,20\n1,21\n2,100\n3,100\n4,100\n5,100\n"

// At a clock rate of 8000, the speaker pauses for five frames after packet 2.
pub const paused_call =
  "sequence,timestamp,arrival_ms\n0,0,0\n1,160,20\n2,320,40\n3,1280,160\n4,1440,180\n5,1600,200\n"

pub fn send_trace(member: TestClient, team: Str) -> Reply {
  member.post("{team}/traces?name={member.name}-call", bursty_call, :text)
}

pub fn new_trace(member: TestClient, team: Str) -> Text {
  path_of("{team}/traces", send_trace(member, team))
}

pub const usual_settings = `{"target_depth":1,"capacity":3,"max_rate":1.5,"rate_step":0.25}`

pub fn new_run(member: TestClient, trace: Str, settings: Str = usual_settings) -> Text {
  path_of("{trace}/runs", member.post("{trace}/runs", settings))
}

// Waits for the run to have an outcome, and returns it.
pub fn finished(member: TestClient, run: Str) -> Reply {
  expect becomes_true(1m, () => member.get(run).text_at("status") != "pending")
  member.get(run)
}
