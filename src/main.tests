// These tests run the real server on a simulated network, disk and clock. Each begins on
// 2027-03-01, just after 09:00 UTC.
import server/scenarios { anonymous }
import ./clients { sign_up }

fn with_server(scene: fn()) { scenarios.run(main, scene) }

test "a property needs an account, a name and a real time zone" with scenarios {
  with_server(() => {
    tower = `{"name":"Tower","time_zone":"America/Chicago"}`
    expect anonymous().post("/properties", tower).status() == 401
    ann = sign_up("ann")
    expect ann.post("/properties", tower).text_at("time_zone") == "America/Chicago"
    expect ann.post("/properties", tower.replace("Tower", " ")).status() == 400
    expect ann.post("/properties", tower.replace("Chicago", "Gotham")).status() == 400
  })
}
