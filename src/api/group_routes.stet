// Administrators maintain the groups, and every member may look at them.
import json { Json }
import server/http { Created, Reply, Request, Response, SignedIn, Staff }
import server/verbs { Verbs }
import /src/groups
import /src/name { Name }
import /src/state { database, MemberKind }
import ./paging { Page, Wanted }

pub fn add_routes(edit router: http.Router<Text>) {
  router.read("GET /groups", list)
  router.write("POST /groups", create)
  router.write("DELETE /groups/:group", delete)
  router.read("GET /groups/:group/members", list_members)
  router.write("PUT /groups/:group/members/:member", add_member)
  router.write("DELETE /groups/:group/members/:member", remove_member)
}

fn list(_: SignedIn<Text>, request: Request, wanted: Wanted) -> Page<Name> {
  database.read(request, state => {
    Page.of(state.groups.all().page<Name>(wanted.from, wanted.limit, (name, _) => name))
  })
}

data NewGroup is Json { name: Name }

fn create(caller: Staff<Text>, request: Request, new: NewGroup) -> Response {
  database.write(request, caller, (state, tx) => {
    groups.create(edit state, new.name, tx.now)
    Created(new).respond()
  })
}

fn delete(caller: Staff<Text>, request: Request, group: Name) -> Response {
  database.write(request, caller, (state, _) => {
    groups.delete(edit state, group)
    http.empty(204)
  })
}

data MemberView is Json { name: Name, kind: MemberKind }

fn list_members(
  _: SignedIn<Text>,
  request: Request,
  group: Name,
  wanted: Wanted,
) -> Page<MemberView> {
  database.read(request, state => {
    groups.check_exists(state, group)
    rows = state.listings.all().under(group)
    Page.of(rows.page(wanted.from, wanted.limit, ((_, name), kind) => MemberView { name, kind }))
  })
}

fn add_member(caller: Staff<Text>, request: Request, group: Name, member: Name) -> Response {
  database.write(request, caller, (state, _) => {
    groups.add_member(edit state, group, member)
    http.empty(204)
  })
}

fn remove_member(caller: Staff<Text>, request: Request, group: Name, member: Name) -> Response {
  database.write(request, caller, (state, _) => {
    groups.remove_member(edit state, group, member)
    http.empty(204)
  })
}
