// The routes for a dataset's versions and their profiles.
import error
import json { Json }
import server/http { Request, Response, SignedIn }
import server/verbs { Verbs }
import ./access
import ./contract { Name }
import ./profile { Profile }
import ./quotas
import ./replies { Paging }
import ./state { database, Version }

pub fn add_routes(edit router: http.Router<Text>) {
  router.read("GET /datasets/:dataset/versions", list)
  router.with(quotas.profile_routes, group => {
    group.read("GET /datasets/:dataset/versions/:version", show)
    group.write("DELETE /datasets/:dataset/versions/:version", delete)
    group.with(access.for_pipelines_too, posting => {
      // allow(mass-assignment): a Profile is just what the pipeline reports.
      posting.write("PUT /datasets/:dataset/versions/:version", put)
    })
  })
}

data VersionView is Json { version: Text, posted_at: Moment }
data Versions { versions: List<VersionView>, next: Text? }
Versions is Json { writes_null = true }

fn list(_: SignedIn<Text>, request: Request, dataset: Name, paging: Paging) -> Versions {
  database.read(request, state => {
    _ = state.contract(dataset)
    newest_first = state.versions.all_by(it => it.posted).under(dataset).reversed()
    page = newest_first.page(paging.from, paging.limit, ((_, version), row) => {
      VersionView { version, posted_at: row.posted_at }
    })

    Versions { versions: page.items, next: page.next }
  })
}

fn show(_: SignedIn<Text>, request: Request, dataset: Name, version: Name) -> Profile {
  database.read(request, state => state.profile(state.version(dataset, version).profile_id))
}

// The reply has no verdict. It's stored for a repeat of the request, which may come after an edit.
fn put(
  caller: SignedIn<Text>,
  request: Request,
  dataset: Name,
  version: Name,
  profile: Profile,
) -> Response {
  if profile.impossible_column() is some(column) { return replies.impossible_profile(column) }
  size = json.encode(profile).size
  database.write(request, caller, (state, tx) => {
    access.require_owner_or_pipeline(state, tx, caller, dataset)
    if state.versions.get((dataset, version)) is some(existing) {
      if not state.profile(existing.profile_id).is_same_as(profile) {
        fail error.conflict("that version already has a different profile", code: "version_exists")
      }

      return replies.receipt(version, is_new: false)
    }

    profile_id = tx.new_id()
    state.profiles.insert(profile_id, profile)
    (owner, posting) = (state.contract(dataset).owner, state.next_posting())
    state.versions.insert((dataset, version), Version {
      owner,
      size,
      profile_id,
      posted_at: tx.now,
      posting,
    })

    replies.receipt(version, is_new: true)
  })
}

fn delete(caller: SignedIn<Text>, request: Request, dataset: Name, version: Name) -> Response {
  database.write(request, caller, (state, tx) => {
    access.require_owner(tx.user_id, state.contract(dataset))
    state.profiles.remove(state.version(dataset, version).profile_id)
    if state.latest_version(dataset) == version { state.note_deletion() }
    state.versions.remove((dataset, version))
    http.empty(204)
  })
}
