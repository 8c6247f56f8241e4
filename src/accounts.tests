import tasks
import server/scenarios { TestClient, anonymous, kill, start }
import ./arnhem_line
import ./samples { at_hour }
import ./scenes { announce, announcement_path, column, hire, with_server }

with scenarios

test "only an admin adds and removes staff" {
  with_server(() => {
    root = scenes.log_in("root")
    (cor, lotte) = (hire(root, "cor", "controller"), hire(root, "lotte"))
    eve = `{"name":"eve","password":"eve password","role":"editor"}`
    expect cor.post("/staff", eve).status() == 403
    expect root.post("/staff", eve.replace("editor", "admin")).text_at("field") == "role"
    expect root.post("/staff", eve.replace("eve", "eve@example.com")).text_at("field") == "name"
    expect cor.delete("/staff/lotte").status() == 403
    expect root.delete("/staff/root").status() == 403

    expect root.delete("/staff/lotte").status() == 204
    expect lotte.get("/staff").status() == 401
    expect cor.get("/staff").json_at("staff")
      == `[{"name":"root","role":"admin"},{"name":"cor","role":"controller"}]`
  })
}

test "a station's editor can't be removed" {
  with_server(() => {
    crew = scenes.load_network()
    expect crew.root.delete("/staff/ute").text_at("error") == "on_duty"
    _ = crew.cor.put("/stations/UT/editor", `{"editor":"lotte"}`)
    expect crew.root.delete("/staff/ute").status() == 204
  })
}

test "a new password ends the old sessions" {
  with_server(() => {
    root = scenes.log_in("root")
    lotte = hire(root, "lotte")
    change = `{"old_password":"lotte password","password":"her own words"}`
    renewed = anonymous().with_login(lotte.post("/password", change))
    expect lotte.get("/staff").status() == 401
    expect renewed.get("/staff").status() == 200

    expect root.put("/staff/lotte/password", `{"password":"lotte password"}`).status() == 204
    expect renewed.get("/staff").status() == 401
    expect scenes.log_in("lotte").get("/staff").status() == 200
  })
}

test "logging out ends just that session, and a wrong old password changes nothing" {
  with_server(() => {
    (first, second) = (arnhem_line.load().lotte, scenes.log_in("lotte"))
    expect first.post("/logout", "").status() == 204
    expect first.get("/staff").status() == 401 and second.get("/staff").status() == 200
    kill()
    start([])
    expect first.get("/staff").status() == 401 and second.get("/staff").status() == 200

    reply = second.post("/password", `{"old_password":"a wrong guess","password":"her own words"}`)
    expect reply.status() == 403 and reply.text_at("error") == "bad_password"
    expect try_to_log_in("lotte").status() == 200
  })
}

test "an editor's announcement outlasts a reset of her password, until her station is another's" {
  with_server(() => {
    crew = arnhem_line.load()
    _ = hire(crew.root, "wim")
    expect crew.lotte.delete(announcement_path("1", "UT")).status() == 204
    expect announce(crew.lotte, "1", "UT", "Op tijd") == 200
    expect reset_as(crew.root, "lotte") == 204 and crew.lotte.get("/staff").status() == 401
    expect crew.root.delete(announcement_path("1", "UT")).status() == 403
    expect crew.root.get("/trains/2027-03-01/1").text_at("stops.2.announcement.text") == "Op tijd"
    expect crew.root.get("/lapses").int_at("lapses.size") == 0

    reply = crew.cor.put("/stations/UT/editor", `{"editor":"wim"}`)
    expect column(reply, "lapsed.lapses", "reason") == "editor_changed"
    expect column(reply, "lapsed.lapses", "passed_to") == "wim"
  })
}

fn restart_with_admin(name: Str) {
  start(["ADMIN_NAME={name}", "ADMIN_PASSWORD={name} password"])
}

fn try_to_log_in(name: Str) -> scenarios.Reply {
  anonymous().post("/login", "name={name}&password={name}+password", :form)
}

// Returns the reply's status. The new password is the one that `log_in` sends.
fn reset_as(admin: TestClient, name: Str) -> Int {
  body = json.object().put("password", "{name} password").finish()
  admin.put("/staff/{name}/password", body).status()
}

test "an admin who is added at a restart can shut out the one before" {
  with_server(() => {
    crew = scenes.load_network()
    expect crew.cor.put("/stations/UT/editor", `{"editor":"root"}`).status() == 200
    restart_with_admin("rescue")
    expect crew.root.delete("/staff/rescue").status() == 403
    expect reset_as(crew.root, "rescue") == 403

    rescue = scenes.log_in("rescue")
    expect reset_as(rescue, "root") == 204
    expect crew.root.get("/staff").status() == 401
    expect rescue.delete("/staff/root").text_at("error") == "on_duty"
    expect rescue.put("/stations/UT/editor", `{"editor":"ute"}`).status() == 200
    expect rescue.delete("/staff/root").status() == 204

    for spelling in ["root", "Root"] {
      restart_with_admin(spelling)
      expect try_to_log_in(spelling).status() == 401
    }
  })
}

test "a restart promotes no member of staff, and a removed admin's staff stay signed in" {
  with_server(() => {
    crew = arnhem_line.load()
    restart_with_admin("lotte")
    expect crew.lotte.get("/staff").body.contains(`{"name":"lotte","role":"editor"}`)
    eve = `{"name":"eve","password":"eve password","role":"editor"}`
    expect crew.lotte.post("/staff", eve).status() == 403

    restart_with_admin("rescue")
    expect crew.cor.put("/stations/UT/editor", `{"editor":"rescue"}`).status() == 200
    on_duty = crew.root.delete("/staff/rescue")
    expect on_duty.status() == 409 and on_duty.text_at("error") == "on_duty"
    expect crew.cor.put("/stations/UT/editor", `{"editor":"lotte"}`).status() == 200
    expect crew.root.delete("/staff/rescue").status() == 403

    expect scenes.log_in("rescue").delete("/staff/root").status() == 204
    expect crew.try_to_open("ina", ["BKL-UT"], since: at_hour(8)).status() == 201
  })
}

type Person = root | ada | bo | cas
type Step = restart(Person) | remove(by: Person, whom: Person) | reset(by: Person, whom: Person)

// `added` has everyone who has been an admin, earliest first. `sessions` has those who still are.
data Admins { added: List<Person>, sessions: Map<Person, TestClient> }

fn Admins.new() -> Admins {
  Admins { added: [:root], sessions: Map.of_pairs([(Person.root, scenes.log_in("root"))]) }
}

fn Admins.take_step(edit self, step: Step) {
  match step {
    :restart(person) => {
      restart_with_admin(person.name)
      if not @added.has(person) {
        @added.push(person)
        @sessions[person] = scenes.log_in(person.name)
      }
    }
    :remove(by, whom) => @shut_out(by, whom, admin => admin.delete("/staff/{whom.name}").status())
    :reset(by, whom) => {
      is_on_staff = @sessions.has(whom)
      @shut_out(by, whom, admin => reset_as(admin, whom.name))
      if is_on_staff and not @sessions.has(whom) { @sessions[whom] = scenes.log_in(whom.name) }
    }
  }

  staff = @added
    .filter(person => @sessions.has(person))
    .map(person => StaffView { name: person.name, role: :admin })
  for _, admin in @sessions {
    expect admin.get("/staff").json_at("staff") == json.encode(staff)
  }
}

fn Admins.shut_out(edit self, by: Person, whom: Person, send: fn(TestClient) -> Int) {
  status = send(@sessions.get(by) else return)
  if not @sessions.has(whom) {
    expect status == 404
  } else if @added.last_where(person => person == by or person == whom) == whom {
    expect status == 403
  } else {
    expect status == 204 and @sessions[whom].get("/staff").status() == 401
    _ = @sessions.swap_remove(whom)
  }
}

type Steps = List<Step> where it.size <= 10

test "admins can shut out just those added before them, whatever the restarts" (steps: Steps) {
  set_time_limit(5m)
  with_server(() => {
    var admins = Admins()
    admins.take_step(:restart(:bo))
    for step in steps { admins.take_step(step) }
    for by in Person.all {
      for whom in Person.all { admins.take_step(:reset(by, whom)) }
    }
  })
}

test "every admin logs in with the same role" {
  with_server(() => {
    restart_with_admin("rescue")
    for name in ["root", "rescue"] { expect try_to_log_in(name).int_at("role") == 2 }
  })
}

test "an admin can't outrun a reset by changing their own password" {
  with_server(() => {
    restart_with_admin("rescue")
    (root, rescue) = (scenes.log_in("root"), scenes.log_in("rescue"))
    change = `{"old_password":"root password","password":"a thief's words"}`
    (changed, reset) = simulate(
      only: [],
      () => tasks.all(() => root.post("/password", change), () => reset_as(rescue, "root")),
    )

    expect reset == 204 and try_to_log_in("root").status() == 200
    thief = if changed.status() == 200 { anonymous().with_login(changed) } else { root }
    expect thief.get("/staff").status() == 401
  })
}
