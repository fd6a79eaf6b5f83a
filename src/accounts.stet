// Logging in and out, and the administrator's list of staff. Nobody signs up by themselves.
import error
import json { Json }
import server/account
import server/http { Anyone, Created, NoLimit, Reply, Request, Response, SignedIn }
import server/members
import server/verbs { Verbs }
import ./access { Administrator }
import ./roles { Role }
import ./state { database }

pub fn add_routes(edit router: http.Router<Text>) {
  router.write("POST /logout", end_session)
  router.read("GET /staff", list_staff)
  router.write("DELETE /staff/:id", remove_staff)

  // These hash a password, so they get a longer time limit.
  router.with(members.slow, group => {
    group.write("POST /login", start_session)
    group.write("POST /password", change_password)
    group.write("POST /staff", add_staff)
  })
}

// server/members limits the rate of logins itself.
fn start_session(_: Anyone<NoLimit>, request: Request) -> Response {
  members.log_in_by_name(request, database)
}

fn end_session(caller: SignedIn<Text>, request: Request) -> Response {
  members.log_out(request, caller, database)
}

data StaffView is Json { id: Text, name: Text, role: Role }
data StaffList is Json { staff: List<StaffView> }

fn staff_view(member: members.Member) -> StaffView {
  role = Role.all.first_where(each => each.number == member.role)
    else panic("every account is made with a role")
  StaffView { id: member.id, name: member.name, role }
}

data PasswordChange is Json { old_password: account.Password, new_password: account.Password }

fn change_password(caller: SignedIn<Text>, request: Request, change: PasswordChange) -> Response {
  members.new_password(
    request,
    caller,
    change.old_password,
    change.new_password,
    database,
    (_, member) => { http.json_of(200, staff_view(member)) },
  )
}

fn list_staff(_: Administrator) -> StaffList {
  StaffList { staff: database.members().list().items.map(staff_view) }
}

// Administrators come from the server's settings.
type StaffRole = Role where it != :administrator, "must be technician or clerk"
data NewStaff is Json { name: Text, password: Text, role: StaffRole }

fn add_staff(admin: Administrator, request: Request, new: NewStaff) -> Response {
  password = members.hash_password(new.password, database)
  database.write(request, admin.staff, (_, tx) => {
    member = members.add_account(edit tx, new.name, password, database)
    members.set_role(edit tx, member.id, new.role.number, members.as_staff(admin.staff), database)
    Created(StaffView { id: member.id, name: member.name, role: new.role }).respond()
  })
}

fn remove_staff(admin: Administrator, request: Request, id: Str) -> Response {
  database.write(request, admin.staff, (_, tx) => {
    member = error.found(tx.members.get(id))
    if member.role == Role.administrator.number {
      fail error.forbidden("an administrator can't be removed", code: "is_administrator")
    }

    members.remove_account(edit tx, id, members.as_staff(admin.staff), database)
    http.empty(204)
  })
}
