// Helpers for the scripts that run the built server. They need the program's path in PROGRAM and
// its address in URL.
import exec
import json
import settings
import web

const password = "a long password"

pub fn check(holds: Bool, problem: Literal) {
  if not holds { panic(problem) }
}

// Starts the server, and waits until it says that it's ready.
pub fn start(admin: Setting = "root") -> exec.Child {
  program = settings.program("PROGRAM") else panic("PROGRAM isn't set")
  options = exec.Start {
    output: :pipe,
    overrides: exec.any_environment(),
    settings: [
      exec.EnvVar { name: "ADMIN_NAME", value: admin },
      exec.EnvVar { name: "ADMIN_PASSWORD", value: password },
    ],
  }

  :started(server) = exec.start(program, options) else panic("the server didn't start")
  if Exec.stream(server, :output)?.next() is none { panic("the server didn't start") }
  server
}

pub fn stop(take server: exec.Child) {
  check(exec.stop(server, :term, 30s) is :exited(0), "the server didn't stop cleanly")
}

pub fn kill_and_restart(take server: exec.Child) -> exec.Child {
  _ = exec.stop(server, :kill, 0s)
  start()
}

pub fn timed(api: web.Client, what: Str, method: Literal, path: Url, body: Str = "") -> json.Doc {
  began = Clock.monotonic()
  request = if body == "" {
    web.Request { method, max_body: 64 << 20 }
  } else {
    web.Request { method, body: :bytes("application/json", body) }
  }

  reply = api.request(path, request)
  Console.print("{what}: {(Clock.monotonic() - began).ms()} ms")
  json.parse(reply.body)
}

// Returns a client of the running server, who is signed in as its admin unless another is named.
pub fn log_in(name: Str = "root") -> web.Client {
  url = settings.url("URL") else panic("URL isn't set")
  var api = web.Client { site: web.site(url), timeout: 60s }
  body = json.object().put("name", name).put("password", password).finish()
  login = timed(api, "log in", "POST", "/login", body)
  api.auth = web.bearer_from_secret(login.at("token").text(), url)
  api
}

// Adds an editor, and returns their client.
pub fn hire(admin: web.Client, name: Str) -> web.Client {
  body = json.object().put("name", name).put("password", password).put("role", "editor").finish()
  _ = admin.post("/staff", :bytes("application/json", body))
  log_in(name)
}

pub fn status_of(
  api: web.Client,
  method: Literal,
  path: Url,
  body: Str,
  headers: [(Str, Str)] = [],
) -> Int {
  request = web.Request { method, headers, body: :bytes("application/json", body) }
  :response(reply) = api.send(path, request) else panic("there was no reply")
  reply.status
}

// Each line has a path, and what a GET of it has to reply.
pub fn check_replies(api: web.Client, replies: Str) {
  for line in replies.lines() {
    (path, reply) = line.cut(' ')
    url = Url.inside("/", path) else panic("it isn't a path")
    check(api.get(url).body.utf8() == reply, "a reply has changed")
  }
}
