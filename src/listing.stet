// The routes that list a team's files, and how a file is described to clients.
import error
import json { Json }
import server/http { Request, SignedIn, Staff }
import server/verbs { Verbs }
import ./access
import ./files { File }
import ./state { database, State }

pub fn add_routes(edit router: http.Router<Text>) {
  router.read("GET /teams/:team/files", list_for_member)
  router.read("GET /admin/teams/:team/files", list_for_admin)
}

// Members are sent this, so it says nothing about chunks.
pub data FileResponse is Json {
  id: Text,
  name: Text,
  size: Int,
  sha256: Text,
  uploaded_at: Moment,
  pinned: Bool,
}

pub fn describe(state: State, id: Str, file: File) -> FileResponse {
  FileResponse {
    id,
    name: file.label.name,
    size: file.size,
    sha256: file.label.sha256,
    uploaded_at: file.uploaded_at,
    pinned: state.files.is_pinned(id),
  }
}

pub type PageSize = Int where 1 <= it <= 1000
pub data Paging is http.Query { from: Text = "", limit: PageSize = 100 }

pub data FilesResponse { files: List<FileResponse>, next: Text? }
FilesResponse is Json { writes_null = true }

fn list_for_member(
  caller: SignedIn<Text>,
  request: Request,
  team: Str,
  paging: Paging,
) -> FilesResponse {
  claim before list_own(_, user_id, _, _) { user_id == caller.id }

  database.read(request, state => list_own(state, caller.id, team, paging))
}

pub fn list_own(state: State, user_id: Str, team: Str, paging: Paging) -> FilesResponse {
  claim if succeeds { state.memberships.row((user_id, team)) is not none }
  claim if succeeds {
    every file in result.files { access.is_own_file(state, user_id, team, file.id) }
  }

  list(state, access.teammate(state, user_id, team).team, paging)
}

fn list_for_admin(_: Staff<Text>, request: Request, team: Str, paging: Paging) -> FilesResponse {
  database.read(request, state => {
    _ = error.found(state.teams.get(team))
    list(state, team, paging)
  })
}

fn list(state: State, team: Str, paging: Paging) -> FilesResponse {
  page = state.files.page(team, paging.from, paging.limit)
  FilesResponse {
    files: page.items.map(((id, file)) => describe(state, id, file)),
    next: page.next,
  }
}
