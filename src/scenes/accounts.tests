// Signing in, and who may change the map and the employees.
import server/scenarios { anonymous, as_user, kill, start }
import /src/samples { sample_map }
import ./helpers { book_gil, hire, log_in, set_up_site, with_server }

with scenarios

test "a new server is healthy, and asks for a map before anything else" {
  with_server(() => {
    expect anonymous().get("/healthz").status() == 200

    admin = log_in("admin")
    ann = `{"name": "ann", "password": "ann password", "desk": "oak", "areas": ["offices"]}`
    for reply in [
      admin.post("/employees", ann),
      admin.get("/employees"),
      admin.get("/days/2027-03-01/handovers"),
    ] {
      expect reply.status() == 409 and reply.text_at("error") == "no_map"
    }
  })
}

test "the map is for those who are signed in, and survives a crash" {
  with_server(() => {
    expect log_in("admin").get("/site").status() == 404
    admin = set_up_site()
    kill()
    start([])

    expect admin.get("/site").text_at("places.2.name") == "oak"
    expect anonymous().get("/site").status() == 401
    expect anonymous().put("/site", sample_map).status() == 401
  })
}

test "only an admin adds and edits employees" {
  with_server(() => {
    admin = set_up_site()
    ann = hire(admin, "ann")
    promotion = `{"desk": "oak", "areas": ["offices", "lab"], "is_receptionist": true}`
    expect ann.put("/employees/ann", promotion).status() == 403
    expect ann.put("/site", sample_map).status() == 403
    expect admin.put("/employees/bo", promotion).status() == 404
    expect admin.put("/employees/ann", promotion.replace("lab", "roof")).text_at("field")
      == "areas[1]"
    expect admin.put("/employees/ann", promotion.replace("oak", "ash")).text_at("field") == "desk"

    expect admin.put("/employees/ann", promotion).status() == 200
    expect ann.get("/employees").text_at("employees.0.desk") == "oak"
  })
}

test "someone who has left is locked out, and their name isn't given to anyone else" {
  with_server(() => {
    admin = set_up_site()
    ann = hire(admin, "ann")
    expect admin.delete("/employees/ann").status() == 204
    expect ann.get("/site").status() == 401
    expect admin.get("/employees").int_at("employees.size") == 0

    namesake = `{"name": "ann", "password": "another password", "desk": "oak", "areas": []}`
    expect admin.post("/employees", namesake).status() == 409
  })
}

test "an employee replaces the password that the admin chose" {
  with_server(() => {
    ann = hire(set_up_site(), "ann")
    changed = ann.post("/password", `{"password": "ann password", "new_password": "only I know"}`)
    expect ann.get("/site").status() == 401
    expect as_user("ann").with_login(changed).get("/site").status() == 200
    expect anonymous().post("/login", "name=ann&password=ann+password", :form).status() == 401
  })
}

test "logging out ends a token, and logging in again gives a new one" {
  with_server(() => {
    ann = hire(set_up_site(), "ann")
    expect ann.post("/logout", "").status() == 204
    expect ann.get("/site").status() == 401
    expect log_in("ann").get("/site").status() == 200
  })
}

test "the directory comes in pages, without those who have left" {
  with_server(() => {
    office = book_gil().office
    expect office.admin.delete("/employees/bob").status() == 204

    first = office.ann.get("/employees?limit=2")
    second = office.ann.get("/employees?limit=2&from={first.text_at("next")}")
    names = [first, second].map(page => {
      List.filled_by(page.int_at("employees.size"), at => page.text_at("employees.{at}.name"))
    })

    expect names == [["ann", "cat"], ["rex", "vic"]] and second.json_at("next") == "null"
    for limit in [0, 201] {
      refused = office.ann.get("/employees?limit={limit}")
      expect refused.status() == 400 and refused.text_at("field") == "limit"
    }
  })
}
