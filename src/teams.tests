import server/scenarios
import ./main
import ./scenes { add_seat, named, new_team, sign_up }

with scenarios

test "an owner adds and removes members, who can't do that themselves" {
  scenarios.run(main.main, () => {
    (ann, bo, cy) = (sign_up("ann"), sign_up("bo"), sign_up("cy"))
    team = new_team(ann)
    expect bo.get("{team}/members").status() == 404

    bos_seat = add_seat(ann, team, "bo")
    expect bo.get("/teams").text_at("items.0.role") == "engineer"
    expect bo.get("{team}/members").text_at("items.0.name") == "ann"
    expect bo.post("{team}/members", named("cy")).status() == 403
    expect ann.post("{team}/members", named("bo")).status() == 409
    expect ann.post("{team}/members", named("nobody")).status() == 400

    _ = add_seat(ann, team, "cy")
    expect cy.delete(bos_seat).status() == 403
    expect ann.delete(bos_seat).status() == 204
    expect bo.get("{team}/members").status() == 404
    expect bo.get("/teams").int_at("items.size") == 0
  })
}

test "anyone but the owner may leave" {
  scenarios.run(main.main, () => {
    (ann, bo) = (sign_up("ann"), sign_up("bo"))
    team = new_team(ann)
    anns_id = ann.get("{team}/members").text_at("items.0.id")
    expect bo.delete(add_seat(ann, team, "bo")).status() == 204
    expect ann.delete("{team}/members/{anns_id}").status() == 409
  })
}

test "an owner adds an account that's named by an email address, ignoring case" {
  (name, typed) =
    each(("bob@example.com", "Bob@Example.com"), ("bob@lab", "BOB@LAB"), ("Zoë@lab", "ZOË@lab"))
  scenarios.run(main.main, () => {
    (ann, bob) = (sign_up("ann"), sign_up(name))
    team = new_team(ann)
    added = ann.post("{team}/members", named(typed))
    expect added.status() == 201 and added.text_at("name") == name
    expect bob.get("{team}/traces").status() == 200

    again = ann.post("{team}/members", named(name))
    expect again.status() == 409 and again.text_at("error") == "already_member"
    unknown = ann.post("{team}/members", named("nobody@example.com"))
    expect unknown.status() == 400 and unknown.text_at("error") == "unknown_account"
  })
}
