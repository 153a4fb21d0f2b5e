// Logging in and out, and the editors' accounts. Nobody signs up: an administrator adds them.
import json { Json }
import server/account
import server/http { Anyone, NoLimit, Request, Response, SignedIn, Staff }
import server/members { Member }
import server/verbs { Verbs }
import /src/limits
import /src/state { State, database }
import ./turns

pub fn add_routes(edit router: http.Router<Text>) {
  router.read("GET /members", list_members)
  router.with(limits.patient, group => {
    group.write("POST /logout", log_out)
    group.write("DELETE /members/:id", remove_member)
  })

  // These hash a password.
  router.with(http.Options { ..members.slow, time_limit: limits.patient.time_limit }, group => {
    group.write("POST /login", log_in)
    group.write("POST /password", change_password)
    group.write("POST /members", add_editor)
  })
}

// server/members slows down password guessing by itself.
fn log_in(_: Anyone<NoLimit>, request: Request) -> Response {
  turns.of_account(() => members.log_in_by_name(request, database))
}

fn log_out(caller: SignedIn<Text>, request: Request) -> Response {
  turns.of_account(() => members.log_out(request, caller, database))
}

data NewPassword is Json { old_password: account.Password, password: account.Password }

fn change_password(caller: SignedIn<Text>, request: Request, form: NewPassword) -> Response {
  NewPassword { old_password, password } = form
  turns.of_account(() => {
    members.new_password(request, caller, old_password, password, database, (_, member) => {
      http.json_of(200, member)
    })
  })
}

data MemberList is Json { members: List<Member> }

fn list_members(_: Staff<Text>) -> MemberList {
  MemberList { members: database.members().list().items }
}

data NewEditor is Json { name: Text, password: Text }

fn add_editor(caller: Staff<Text>, request: Request, editor: NewEditor) -> Response {
  hash = members.hash_password(editor.password, database)
  turns.write(request, caller, :few_rows, (_, tx) => {
    member = members.add_account(edit tx, editor.name, hash, database)
    http.json_of(201, Member { id: member.id, name: member.name, role: member.role })
  })
}

// Records belong to the company, so a member's work stays when they go.
fn remove_member(caller: Staff<Text>, request: Request, id: Str) -> Response {
  turns.write(request, caller, :few_rows, (state, tx) => {
    permission = permission_to_remove(state, caller, tx.members.get(id))
    members.remove_account(edit tx, id, permission, database)
    http.empty(204)
  })
}

// `as_staff` covers only editors, and refuses anyone else as `outranked`.
fn permission_to_remove(state: State, caller: Staff<Text>, member: Member?) -> members.Permission {
  if member is some(other) and state.is_earlier_admin(other, than: caller.id) {
    members.allowed_by_app()
  } else {
    members.as_staff(caller)
  }
}
