// Answers the requests that only read, if the server was started with --share.
import ./listing
import ./protocol { ReadRequest, Reply }
import ./state { database }

pub fn run(request: ReadRequest) -> Reply {
  match request {
    :list(start, limit) => :page(listing.page(database.state(), start, limit))
  }
}
