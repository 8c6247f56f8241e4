import server/scenarios { anonymous }
import ./scenes { log_in, with_server }

with scenarios

test "a station's editor has to be a member of staff" {
  with_server(() => {
    body = `{"stations":[{"code":"UT","name":"Utrecht Centraal","editor":"root"}]}`
    root = log_in("root")
    expect anonymous().put("/network", body).status() == 401
    expect root.put("/network", body).status() == 204
    expect root.put("/network", body.replace("root", "nobody")).text_at("field")
      == "stations[0].editor"
  })
}
