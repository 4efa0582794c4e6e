// These tests run the real server on a simulated network, disk and clock.
import server/scenarios { anonymous, kill, start }
import ./samples { sample_map }
import ./scenes { admin_settings, log_in, set_up_site }

fn with_server(scene: fn()) { scenarios.run(main, settings: admin_settings, scene) }

test "the map is for those who are signed in, and survives a crash" with scenarios {
  with_server(() => {
    expect log_in("admin").get("/site").status() == 404
    admin = set_up_site()
    kill()
    start([])

    expect admin.get("/site").text_at("places.2.name") == "oak"
    expect anonymous().get("/site").status() == 401
    expect anonymous().put("/site", sample_map).status() == 401
  })
}
