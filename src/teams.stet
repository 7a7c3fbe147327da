// The routes for teams and their members.
import error
import json { Json }
import server/http { Created, Reply, Request, Response, SignedIn }
import server/private_rows { Private }
import server/verbs { Verbs }
import ./access
import ./paging { Page, Wanted }
import ./state { database, Name, Role, Team }

pub fn add_routes(edit router: http.Router<Text>) {
  router.write("POST /teams", create)
  router.read("GET /teams", list)
  router.write("POST /teams/:team/members", add_member)
  router.read("GET /teams/:team/members", list_members)
  router.write("DELETE /teams/:team/members/:member", remove_member)
}

data Named is Json { name: Name }
data TeamView is Json { id: Text, name: Text, role: Role }
data MemberView is Json { id: Text, name: Text, role: Role }

fn create(caller: SignedIn<Text>, request: Request, new: Named) -> Response {
  database.write(request, caller, (state, tx) => {
    id = tx.new_id()
    state.teams.insert(id, Private(id, Team { name: new.name }))
    state.add_seat(id, tx.user_id, :owner)
    Created(TeamView { id, name: new.name, role: :owner }).respond()
  })
}

fn list(caller: SignedIn<Text>, request: Request, wanted: Wanted) -> Page<TeamView> {
  database.read(request, state => {
    page = state.seats_of(caller).page(wanted.from, wanted.limit, ((id, _), role) => {
      team = access.viewer_for(state, caller, id).read(state.teams.get(id))
      TeamView { id, name: team.name, role }
    })

    Page { items: page.items, next: page.next }
  })
}

fn add_member(caller: SignedIn<Text>, request: Request, team: Str, new: Named) -> Response {
  database.write(request, caller, (state, tx) => {
    viewer = access.writer_for(state, tx, team)
    viewer.require_owner()

    // The service sends no mail, so no address is ever confirmed, and one is a name like any other.
    member = tx.members.any_by_name(new.name)
      else fail error.bad_request("no account has that name", code: "unknown_account")
    if viewer.has_teammate(state, member.id) {
      fail error.conflict("they're already in the team", code: "already_member")
    }

    state.add_seat(team, member.id, :engineer)
    Created(MemberView { id: member.id, name: member.name, role: :engineer }).respond()
  })
}

fn list_members(
  caller: SignedIn<Text>,
  request: Request,
  team: Str,
  wanted: Wanted,
) -> Page<MemberView> {
  accounts = database.members()
  database.read(request, state => {
    seats = access.viewer_for(state, caller, team).seats(state)
    page = seats.page(wanted.from, wanted.limit, ((_, id), role) => {
      account = try accounts.get(id)  // A seat outlasts a deleted account by a moment.
      MemberView { id, name: account.name, role }
    })

    Page { items: page.items, next: page.next }
  })
}

fn remove_member(caller: SignedIn<Text>, request: Request, team: Str, member: Str) -> Response {
  database.write(request, caller, (state, tx) => {
    viewer = access.writer_for(state, tx, team)
    viewer.require_may_remove(member)
    if not viewer.has_teammate(state, member) { fail error.not_found() }
    state.remove_seat(edit tx, team, member)
    http.empty(204)
  })
}
