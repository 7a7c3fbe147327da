import server/scenarios
import ./main
import ./scenes { sign_up }

with scenarios

test "logging out ends that session, and no other" {
  scenarios.run(main.main, () => {
    (first, second) = (sign_up("ann"), scenes.log_in("ann"))
    expect second.post("/logout", "").status() == 204
    expect second.get("/teams").status() == 401
    expect first.get("/teams").status() == 200
  })
}
