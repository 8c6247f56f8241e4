// Helpers for the scripts that run the built server. They need the program's path in PROGRAM and
// its address in URL.
import exec
import json
import settings
import web

pub fn array(size: Size, item: fn(Int) -> Text) -> Text {
  "[" + List.filled_by(size, at => item(at)).join(",") + "]"
}

pub fn check(holds: Bool, problem: Literal) {
  if not holds { panic(problem) }
}

// Starts the server, and waits until it says that it's ready.
pub fn start() -> exec.Child {
  program = settings.program("PROGRAM") else panic("PROGRAM isn't set")
  options = exec.Start {
    output: :pipe,
    overrides: exec.any_environment(),
    settings: [
      exec.EnvVar { name: "ADMIN_NAME", value: "root" },
      exec.EnvVar { name: "ADMIN_PASSWORD", value: "a long password" },
    ],
  }

  :started(server) = exec.start(program, options) else panic("the server didn't start")
  if Exec.stream(server, :output)?.next() is none { panic("the server didn't start") }
  server
}

pub fn timed(api: web.Client, what: Str, method: Literal, path: Url, body: Str = "") -> json.Doc {
  began = Clock.monotonic()
  request = if body == "" {
    web.Request { method, max_body: 64 << 20 }
  } else {
    web.Request { method, body: :bytes("application/json", body) }
  }

  reply = api.request(path, request)
  Console.print("{what}: {(Clock.monotonic() - began).ms()} ms")
  json.parse(reply.body)
}

// Returns a client of the running server, who is signed in as its admin.
pub fn log_in() -> web.Client {
  url = settings.url("URL") else panic("URL isn't set")
  var api = web.Client { site: web.site(url), timeout: 60s }
  login = timed(api, "log in", "POST", "/login", `{"name":"root","password":"a long password"}`)
  api.auth = web.bearer_from_secret(login.at("token").text(), url)
  api
}
