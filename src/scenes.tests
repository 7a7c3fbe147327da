// What the scenes share. A scene runs the real server on a simulated network, disk and clock.
import json
import server/scenarios { Reply, TestClient, anonymous, as_user, becomes_true }
import ./samples { file_of, steady_with_pause }
import ./summary { Summary }

pub fn sign_up(name: Str) -> TestClient { signed_in("/join", name) }
pub fn log_in(name: Str) -> TestClient { signed_in("/login", name) }

fn signed_in(route: Str, name: Str) -> TestClient {
  as_user(name).with_login(anonymous().post(route, "name={name}&password={name}+password", :form))
}

pub fn named(name: Str) -> Text { json.object().put("name", name).finish() }

// Returns the path of what a POST to `collection` has created.
fn path_of(collection: Str, reply: Reply) -> Text { "{collection}/{reply.text_at("id")}" }

pub fn new_team(owner: TestClient) -> Text {
  path_of("/teams", owner.post("/teams", named("{owner.name}'s team")))
}

pub fn add_seat(owner: TestClient, team: Str, name: Str) -> Text {
  path_of("{team}/members", owner.post("{team}/members", named(name)))
}

// Packets 2 to 5 are held up and come together, and 1 comes twice.
pub const bursty_call = file_of("0,0 1,20 1,21 2,100 3,100 4,100 5,100")
pub const paused_call = file_of(steady_with_pause)

pub fn send_trace(
  member: TestClient,
  team: Str,
  query: Str = "name=call",
  file: Str = bursty_call,
) -> Reply {
  member.post("{team}/traces?{query}", file, :text)
}

pub fn new_trace(
  member: TestClient,
  team: Str,
  query: Str = "name=call",
  file: Str = bursty_call,
) -> Text {
  path_of("{team}/traces", send_trace(member, team, query, file))
}

pub fn count_traces(member: TestClient, team: Str) -> Int {
  member.get("{team}/traces").int_at("items.size")
}

pub const usual_settings = `{"target_depth":1,"capacity":3,"max_rate":1.5,"rate_step":0.25}`
pub const plain_settings = `{"target_depth":1,"capacity":10,"max_rate":1}`

pub fn new_run(member: TestClient, trace: Str, settings: Str = usual_settings) -> Text {
  path_of("{trace}/runs", member.post("{trace}/runs", settings))
}

// Waits for the run to have an outcome, and returns it.
pub fn finished(member: TestClient, run: Str) -> Reply {
  expect becomes_true(1m, () => member.get(run).text_at("status") != "pending")
  member.get(run)
}

pub fn summary_in(run: Reply) -> Summary { json.decode<Summary>(run.json_at("summary")) }
