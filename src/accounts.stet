// Staff accounts. Nobody signs up: an admin adds and removes people.
import error
import json { Json }
import server/account
import server/http { Anyone, Created, NoLimit, Reply, Request, Response, SignedIn, Staff }
import server/members
import server/verbs { Verbs }
import ./access { Role }
import ./state { database }

// main.stet sets the library's staff role to the admin's.
type Admin = Staff<Text>

pub fn add_routes(edit router: http.Router<Text>) {
  router.write("POST /logout", log_out)
  router.read("GET /staff", list)
  router.write("DELETE /staff/:name", remove)

  // These hash a password, so they get a longer time limit.
  router.with(members.slow, group => {
    group.write("POST /login", log_in)
    group.write("POST /password", change_password)
    group.write("POST /staff", add)
    group.write("PUT /staff/:name/password", reset_password)
  })
}

// server/members limits the rate of logins itself.
fn log_in(_: Anyone<NoLimit>, request: Request) -> Response {
  members.log_in(request, members.login_in(request, "name"), database, (_, member) => {
    // The reply numbers the role, and not the rank, so it's the same for every admin.
    members.Member { ..member, role: Int(access.role_of(member.role)) }.to_response()
  })
}

fn log_out(caller: SignedIn<Text>, request: Request) -> Response {
  members.log_out(request, caller, database)
}

data StaffView is Json { name: Text, role: Role }
data StaffList is Json { staff: List<StaffView> }

fn view(member: members.Member) -> StaffView {
  StaffView { name: member.name, role: access.role_of(member.role) }
}

fn list(_: SignedIn<Text>) -> StaffList {
  StaffList { staff: database.members().list().items.map(view) }
}

// The library takes a name with an @ for an unconfirmed address, and wouldn't find its member.
type StaffName = Text where not it.contains("@"), "can't have an @"

// Admins come only from ADMIN_NAME, which ranks them in the order that they're added.
type BelowAdmin = Role where it is not :admin, "must be editor or controller"

data NewMember is Json { name: StaffName, password: Text, role: BelowAdmin }

fn add(admin: Admin, request: Request, new: NewMember) -> Response {
  password = members.hash_password(new.password, database)
  database.write(request, admin, (_, tx) => {
    member = members.add_account(edit tx, new.name, password, database)
    members.set_role(edit tx, member.id, Int(new.role), members.as_staff(admin), database)
    Created(StaffView { name: member.name, role: new.role }).respond()
  })
}

fn remove(admin: Admin, request: Request, name: Str) -> Response {
  database.write(request, admin, (state, tx) => {
    member = error.found(tx.members.by_name(name))
    if state.editors().any(editor => editor.id == member.id) {
      fail error.conflict(
        "give their stations and incidents to someone else first",
        code: "on_duty",
      )
    }

    members.remove_account(edit tx, member.id, members.as_staff(admin), database)
    http.empty(204)
  })
}

data PasswordChange is Json { old_password: account.Password, password: account.Password }

fn change_password(caller: SignedIn<Text>, request: Request, change: PasswordChange) -> Response {
  members.new_password(
    request,
    caller,
    change.old_password,
    change.password,
    database,
    (_, member) => { http.json_of(200, view(member)) },
  )
}

data PasswordReset is Json { password: Text }

// This ends the member's sessions, so it also shuts out someone who can't be removed yet.
fn reset_password(admin: Admin, request: Request, name: Str, reset: PasswordReset) -> Response {
  password = members.hash_password(reset.password, database)
  database.write(request, admin, (_, tx) => {
    member = error.found(tx.members.by_name(name))
    members.set_password(edit tx, member.id, password, members.as_staff(admin), database)
    http.empty(204)
  })
}
