// The administrators' routes that show how space is used, and recover it. What they report depends
// on every team's files, so no other module may ask for it (see package.stet).
import error
import format
import json { Json }
import server/http { Request, Response, Staff }
import server/verbs { Verbs }
import ./policies { Policy }
import ./state { database, State }

// A body this large names over 100,000 files. A prediction reads a row for each of their pieces.
pub const limits = http.Options { max_body: 4 << 20, time_limit: 1h, cpu: 20s, memory: 4 << 30 }

pub fn add_routes(edit router: http.Router<Text>) {
  router.with(limits, group => {
    group.read("GET /admin/usage", report_usage)
    group.read("POST /admin/cleanups/preview", preview)
    group.write("POST /admin/cleanups", clean_up)

    // allow(mass-assignment): a previewed policy isn't saved
    group.read("POST /admin/teams/:team/retention/preview", preview_rules)
  })
}

data TeamUsage is Json {
  name: Text,
  quota_bytes: Int,
  files: Int,
  file_bytes: Int,
  exclusive_bytes: Int,
  shared_bytes: Int,
}

// `reclaiming_bytes` are those of deleted chunks that are still to be swept.
data UsageReport is Json { stored_bytes: Int, reclaiming_bytes: Int, teams: List<TeamUsage> }

fn report_usage(_: Staff<Text>, request: Request) -> UsageReport {
  database.read(request, state => {
    usage = state.files.usage(state.teams.all().keys())
    teams = usage.shares.map((name, share) => {
      holdings = state.files.holdings_of(name)
      TeamUsage {
        name,
        quota_bytes: state.quota_of(name),
        files: holdings.files,
        file_bytes: holdings.bytes,
        exclusive_bytes: share.exclusive_bytes,
        shared_bytes: share.shared_bytes,
      }
    })

    reclaiming_bytes = state.files.held_bytes() - usage.stored_bytes
    UsageReport { stored_bytes: usage.stored_bytes, reclaiming_bytes, teams }
  })
}

// The ids of files, which may belong to several teams. Listing one twice gets 400.
data Cleanup is Json { files: Set<Text> }

data Preview is Json { files: Int, file_bytes: Int, freed_bytes: Int }

fn preview(_: Staff<Text>, request: Request, proposed: Cleanup) -> Preview {
  database.read(request, state => preview_of(state, proposed.files))
}

fn preview_of(state: State, ids: Set<Text>) -> Preview {
  Preview {
    files: ids.size,
    file_bytes: ids.keys().sum(id => Int(state.files.get_or_404(id).size)),
    freed_bytes: state.files.predict_deletion(ids),
  }
}

data RulesPreview is Json { ids: List<Text>, totals: format.Flat<Preview> }

fn preview_rules(_: Staff<Text>, request: Request, team: Str, proposed: Policy) -> RulesPreview {
  now = Clock.now()
  database.read(request, state => {
    _ = error.found(state.teams.get(team))
    due = state.files.due_under(team, proposed, now)
    RulesPreview { ids: due.keys(), totals: format.Flat(preview_of(state, due)) }
  })
}

// Deletes all of the files, or none if one is missing or pinned.
fn clean_up(admin: Staff<Text>, request: Request, wanted: Cleanup) -> Response {
  database.write(request, admin, (state, tx) => {
    tx.allow_when_full()
    state.files.delete_all(wanted.files, tx.now)
    http.empty(204)
  })
}
