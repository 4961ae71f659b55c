// Appointing and dismissing administrators and managers.
import error
import json { Json }
import server/http { Request, Response, SignedIn, Staff }
import server/members { Member }
import server/verbs { Verbs }
import ../posts { Post }
import ../state { Appointment, State, administrator_role, database }
import ./paging { PageView, Paging }

pub fn add_routes(edit router: http.Router<Text>) {
  router.read("GET /me", me)
  router.read("GET /people", list)
  router.write("PUT /people/:id/posts/:post", appoint)
  router.write("DELETE /people/:id/posts/:post", dismiss)
}

data PersonView is Json { id: Text, name: Text, posts: List<Text> }

fn person_view(state: State, member: Member) -> PersonView {
  var held = state.appointments.all().under(member.id).keys().map(((_, post)) => post)
  if member.role >= administrator_role { held.insert(0, "group") }
  PersonView { id: member.id, name: member.name, posts: held }
}

fn me(caller: SignedIn<Text>, request: Request) -> PersonView {
  member = error.found(database.members().get(caller.id))
  database.read(request, state => person_view(state, member))
}

fn list(_: Staff<Text>, request: Request, wanted: Paging) -> PageView<PersonView> {
  page = database.members().list(wanted.from, wanted.limit)
  items = database.read(request, state => page.items.map(member => person_view(state, member)))
  PageView { items, next: page.next }
}

fn appoint(caller: Staff<Text>, request: Request, id: Str, post: Post) -> Response {
  database.write(request, caller, (state, tx) => {
    if tx.members.get(id) is none or not state.has_post(post) { fail error.not_found() }
    if post is :office(:group) {
      members.set_role(edit tx, id, administrator_role, members.allowed_by_app(), database)
    } else {
      state.appointments.put((id, "{post}"), Appointment {})
    }

    http.empty(204)
  })
}

fn dismiss(caller: Staff<Text>, request: Request, id: Str, post: Post) -> Response {
  database.write(request, caller, (state, tx) => {
    member = error.found(tx.members.get(id))
    if not person_view(state, member).posts.has("{post}") { fail error.not_found() }
    if post is :office(:group) {
      // This is what keeps the group from losing its last administrator.
      if id == tx.user_id {
        fail error.conflict("Another administrator has to dismiss you.", code: "own_post")
      }

      members.set_role(edit tx, id, 0, members.allowed_by_app(), database)
    } else {
      state.appointments.remove((id, "{post}"))
    }

    http.empty(204)
  })
}
