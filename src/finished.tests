// These scenes send the real main a revision that was saved earlier, whose file may have gone.
import io
import server/scenarios { main_host, read_file, start, write_file }
import ./client { draft, send, send_for_hex, taken }
import ./main

with scenarios

const digits = "0123456789"
const first = draft("a", 1, digits)
const first_path: Path = "data/spreads/a/r1-a"
const requests = [first.announce(), first.ask(), first.chunk(0, "01")]

fn with_saved_file(scene: fn()) {
  scenarios.run(main.main, settings: ["--listen", "127.0.0.1:8090"], () => {
    expect send("ann", first.announce()) == "gaps 0..10"
    expect send("ann", first.chunk(0, digits)) == "saved"
    scene()
  })
}

test "a saved revision is unavailable while its file is away, and keeps its number" {
  with_saved_file(() => {
    main_host().run_function(() => io.rename(first_path, "data/moved"))
    for connection in ["before", "after"] {
      for request in requests {
        expect send_for_hex(connection, request) == "ff0d" + "756e617661696c61626c65"
      }

      start([])
    }

    expect read_file(first_path.display()) is none
    expect send("bo", draft("a", 1, "abc").announce()) == taken("saved, 10 bytes")

    main_host().run_function(() => io.rename("data/moved", first_path))
    for request in requests { expect send("later", request) == "saved" }
    write_file(first_path.display(), "abc")
    expect send("later", first.announce()) == "saved"
  })
}
