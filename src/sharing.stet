// Answers the requests that only read, if the server was started with --share.
import server/saved_state
import ./fetching
import ./folder { Folder }
import ./listing
import ./protocol { ReadRequest, Reply }
import ./refusal { Refusal }
import ./state { database, State }
import ./uploads

pub fn run(folder: Folder, request: ReadRequest) -> Reply {
  // Reading changes nothing, and never takes a turn that an upload could be waiting for.
  claim never uses saved_state.Database.change
  claim never uses files except [files.read]
  claim never uses uploads.in_turn

  // Bytes only come from the very file that was asked for, and only if that's saved.
  claim if succeeds {
    last saved_state.Database<State>.state returned stored and match request {
      :list(start, limit) => result is :page(page) and page == listing.page(stored, start, limit)
      :fetch(manifest, range) => result is :bytes(bytes)
        and stored.saved.row(manifest.key()) == manifest
        and fetching.read_finished(_, manifest, range) returned bytes
    }
  }

  claim if fails Refusal(:revision_taken(holder)) {
    request is :fetch(manifest, _)
      and last saved_state.Database<State>.state returned stored
      and stored.is_taken_by(manifest, holder)
  }

  match request {
    :list(start, limit) => :page(listing.page(database.state(), start, limit))
    :fetch(manifest, range) => {
      if database.state().progress(manifest) is not :saved { fail Refusal.not_saved }
      :bytes(fetching.read_finished(folder, manifest, range))
    }
  }
}
