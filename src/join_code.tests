import json
import tasks
import server/scenarios {
  Reply, anonymous, as_user, checkpoint, count_writes_containing, run_command, start,
}
import ./main
import ./scenes { new_team }

with scenarios

const code = "voice-lab-2027-spring"

fn with_code(scene: fn()) {
  scenarios.run(main.main, settings: ["JOIN_CODE={code}"], scene)
}

fn login_of(name: Str) -> Text {
  json.object().put("name", name).put("password", "{name} password").finish()
}

fn join(name: Str, sent: Str? = none) -> Reply {
  text = sent else return anonymous().post("/join", login_of(name))
  body = json.object().put("name", name).put("password", "{name} password").put("code", text)
  anonymous().post("/join", body.finish())
}

fn log_in(name: Str) -> Reply { anonymous().post("/login", login_of(name)) }

fn is_refused(reply: Reply) -> Bool {
  reply.status() == 403 and reply.text_at("error") == "wrong_code"
}

test "sign-up is open without a code, and its accounts still work once one is set or changed" {
  scenarios.run(main.main, () => {
    joined = join("ann")
    expect joined.status() == 200 and join("bob", "anything").status() == 200
    expect anonymous().post("/join", `{"name":"di","password":"di password","code":7}`).status()
      == 200
    ann = as_user("ann").with_login(joined)
    team = new_team(ann)

    for current in [code, "voice-lab-2027-autumn"] {
      start(["JOIN_CODE={current}"])
      for session in [ann, as_user("ann").with_login(log_in("ann"))] {
        expect "/teams/{session.get("/teams").text_at("items.0.id")}" == team
      }
    }

    expect is_refused(join("cy", code))
  })
}

test "only the exact code makes an account" {
  with_code(() => {
    expect is_refused(join("cy"))
    for wrong in [
      "voice-lab-2027-sprin",
      "VOICE-LAB-2027-SPRING",
      "",
      "{code}g",
      " {code}",
      "{code} ",
      "{code}\n",
      "{code}\0",
    ] {
      expect is_refused(join("cy", wrong))
    }

    expect log_in("cy").status() == 401
    joined = join("cy", code)
    expect joined.status() == 200 and not joined.text_at("token").is_empty()
    expect log_in("cy").status() == 200
  })
}

test "someone without the code isn't told that a name is taken" {
  with_code(() => {
    expect join("ann", code).status() == 200
    (taken, free) = (join("ann", "a guess"), join("cy", "a guess"))
    expect is_refused(taken) and taken.body == free.body

    again = join("ann", code)
    expect again.status() == 409 and again.text_at("error") == "taken"
  })
}

test "of those who ask for one name at once, only the one with the code gets it" {
  with_code(() => {
    tries: List<Text> = ["a guess", code, "another guess"]
    statuses = simulate(only: [], () => tasks.map(tries, sent => join("ann", sent).status()))
    expect statuses == [403, 200, 403]
  })
}

test "a body with no code to read is refused in the same way, and a form may have one" {
  with_code(() => {
    for value in ["null", "true", "7", json.encode([code]), `{}`] {
      body = `{"name":"cy","password":"cy password","code":` + value + "}"
      expect is_refused(anonymous().post("/join", body))
    }

    for body in ["", "[]", `{}`, `{"name":`] { expect is_refused(anonymous().post("/join", body)) }
    expect is_refused(anonymous().post("/join?code={code}", login_of("cy")))

    form = "name=cy&password=cy+password"
    expect is_refused(anonymous().post("/join", form, :form))
    expect anonymous().post("/join", "{form}&code={code}", :form).status() == 200
  })
}

test "the code is never in an answer, the log or the saved data" {
  scenarios.run(main.main, autostart: false, () => {
    since = checkpoint()
    start(["JOIN_CODE={code}"])
    replies = [
      join("annabel", code),
      join("annabel", code),
      join("", code),
      join("cy"),
      join("cy", "{code}!"),
      anonymous().post("/join?code={code}", login_of("cy")),
      anonymous().post("/join", "\{\"code\":\"{code}\",\"name\":"),
    ]
    start([])

    expect replies.map(reply => reply.status()) == [200, 409, 400, 403, 403, 403, 403]
    expect not replies.any(reply => reply.contains(code))
    expect since.was_logged("/join") and since.places_reached(code) == []
    expect count_writes_containing("annabel") > 0 and count_writes_containing(code) == 0
  })
}

test "the server won't start with a code of fewer than 16 characters, and leaves its data alone" {
  short = each("", "fifteen-letters", "é".repeat(15))
  scenarios.run(main.main, autostart: false, () => {
    ended = run_command("JOIN_CODE={short}")
    expect ended.exit_code == 2
    expect ended.stdout == ""
      and ended.stderr == "error: JOIN_CODE: must have at least 16 characters\n"
    expect count_writes_containing("") == 0

    enough = "{short}{"x".repeat(16 - short.char_count())}"
    start(["JOIN_CODE={enough}"])
    expect join("ann", enough).status() == 200 and count_writes_containing("") > 0
  })
}
