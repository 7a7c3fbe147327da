import server/scenarios
import ./main
import ./scenes { add_seat, named, new_team, sign_up }

with scenarios

test "an owner adds and removes members, who can't do that themselves" {
  scenarios.run(main.main, () => {
    (ann, bo, cy) = (sign_up("ann"), sign_up("bo"), sign_up("cy"))
    team = new_team(ann)
    expect bo.get("{team}/members").status() == 404

    bos_seat = add_seat(ann, team, "bo")
    expect bo.get("/teams").text_at("items.0.role") == "engineer"
    expect bo.get("{team}/members").text_at("items.0.name") == "ann"
    expect bo.post("{team}/members", named("cy")).status() == 403
    expect ann.post("{team}/members", named("bo")).status() == 409
    expect ann.post("{team}/members", named("nobody")).status() == 400

    _ = add_seat(ann, team, "cy")
    expect cy.delete(bos_seat).status() == 403
    expect ann.delete(bos_seat).status() == 204
    expect bo.get("{team}/members").status() == 404
    expect bo.get("/teams").int_at("items.size") == 0
  })
}

test "anyone but the owner may leave" {
  scenarios.run(main.main, () => {
    (ann, bo) = (sign_up("ann"), sign_up("bo"))
    team = new_team(ann)
    anns_id = ann.get("{team}/members").text_at("items.0.id")
    expect bo.delete(add_seat(ann, team, "bo")).status() == 204
    expect ann.delete("{team}/members/{anns_id}").status() == 409
  })
}
