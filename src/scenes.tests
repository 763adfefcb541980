// What the scenes share. A scene runs the real main on a simulated network, disk and clock.
import server/scenarios { run_command, start, stored_rows }
import ./client { draft, send }
import ./main

pub const without_share: List<Text> = ["--listen", "127.0.0.1:8090"]
pub const with_share: List<Text> = ["--listen", "127.0.0.1:8090", "--share"]

pub fn with_private_server(scene: fn()) { with_server(without_share, scene) }

pub fn with_sharing_server(scene: fn()) { with_server(with_share, scene) }

fn with_server(options: [Text], scene: fn()) {
  scenarios.run(main.main, settings: options.map(option => option[..]), scene)
}

// Starts a sharing server on the data that `seed` leaves. That runs first, as a program of its own.
pub fn with_seeded_server<E: Shown>(seed: concurrent fn() fails E, scene: fn()) {
  scenarios.run(
    main.main,
    autostart: false,
    other_programs: _ => {
      seed() catch e { panic("can't seed the data: {e}") }
      0
    },
    () => {
      expect run_command("", program: "seed").exit_code == 0
      start(with_share)
      scene()
    },
  )
}

// The file that most scenes send.
pub const digits = "0123456789"
pub const digits_checksum = "84d89877f0d4041efb6bf91a16f0248f2fd573e6af05c19f96bedb9f882f7882"
pub const cover = draft("cover.pdf", 1, digits)
pub const cover_path = "data/spreads/cover.pdf/r1-cover.pdf"

// Uploads a new revision in one chunk.
pub fn save(name: Str, revision: u32, contents: Str) {
  own = draft(name, revision, contents)
  expected: Text = if contents.is_empty() { "saved" } else { "gaps 0..{contents.size}" }
  expect send("ann", own.announce()) == expected
  expect send("ann", own.chunk(0, contents)) == "saved"
}

// Where the only upload's pieces go, whether or not any has arrived.
pub fn log_path() -> Text {
  id = stored_rows("uploads")[0].value.cut_text(`"id":"`).1?.cut('"').0 else panic("no id")
  "data/incoming/{id}"
}
