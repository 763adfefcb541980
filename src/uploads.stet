// Carries out requests. A reply is only given once what it reports is safely on disk.
import server/rules
import ./protocol { Reply, Request }
import ./state { database }

pub fn run(request: Request) -> Reply {
  match request {
    :announce(manifest) => {
      upload = database.change(rules.no_caller(), (state, _) => state.announce(manifest))
      :gaps(upload.gaps.ranges)
    }
  }
}
