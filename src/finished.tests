// These scenes send the real main a revision that was saved earlier, whose file may have gone.
import file_details
import io
import server/scenarios { main_host, read_file, remove_file, start, write_file }
import ./client { draft, send, send_for_hex, taken }
import ./scenes { cover, cover_path, digits, save, with_private_server, with_share }

with scenarios

const requests = [cover.announce(), cover.ask(), cover.chunk(0, "01")]

fn with_saved_file(scene: fn()) {
  with_private_server(() => {
    save("cover.pdf", 1, digits)
    scene()
  })
}

test "a saved revision is unavailable while its file is away, and keeps its number" {
  with_saved_file(() => {
    main_host().run_function(() => io.rename(cover_path, "data/moved"))
    for connection in ["before", "after"] {
      for request in requests {
        expect send_for_hex(connection, request) == "ff0d" + "756e617661696c61626c65"
      }

      start([])
    }

    expect read_file(cover_path) is none
    expect send("bo", draft("cover.pdf", 1, "abc").announce()) == taken("saved, 10 bytes")

    main_host().run_function(() => io.rename("data/moved", cover_path))
    for request in requests { expect send("later", request) == "saved" }
    write_file(cover_path, "abc")
    expect send("later", cover.announce()) == "saved"
  })
}

test "a chunk that's sent again is harmless after the staff have edited the finished file" {
  edited = each("cropped", "with the adviser's corrections")
  with_private_server(() => {
    expect send("ann", cover.announce()) == "gaps 0..10"
    expect send("ann", cover.chunk(0, digits)) == "saved"
    write_file(cover_path, edited)
    expect send("ann", cover.chunk(5, "56789")) == "saved"
    expect read_file(cover_path) == edited
  })
}

test "after an edit that keeps its size, a chunk is compared with the file as it is now" {
  with_saved_file(() => {
    start(with_share)
    write_file(cover_path, "012345678X")
    expect send("later", cover.announce()) == "saved"
    expect send("later", cover.chunk(0, "012")) == "saved"
    expect send("later", cover.chunk(8, "8X")) == "saved"
    expect send("later", cover.chunk(8, "89")) == "refused 8 contradiction"
    expect send("later", cover.fetch(0, 3)) == "refused 13 unavailable"
    expect read_file(cover_path) == "012345678X"
  })
}

type Meddling = deleted | made_a_folder | made_a_dead_link | folder_deleted | folder_made_a_file

test "whatever is left in a finished file's place, it's unavailable, and nothing is written" {
  meddling = each(Meddling.all)
  is_shared = each(false, true)
  with_saved_file(() => {
    if is_shared { start(with_share) }
    remove_file(cover_path)
    main_host().run_function(() => match meddling {
      :deleted => {}
      :made_a_folder => io.make_folders(cover_path)
      :made_a_dead_link => file_details.make_symlink("gone", cover_path)
      :folder_deleted => io.remove_tree("data/spreads")
      :folder_made_a_file => {
        io.remove_tree("data/spreads/cover.pdf")
        io.save("data/spreads/cover.pdf", digits)
      }
    })

    changes = main_host().edit_disk(disk => disk.changes_tried)
    for request in requests { expect send("later", request) == "refused 13 unavailable" }
    expect main_host().edit_disk(disk => disk.changes_tried) == changes
  })
}

test "if the server can't tell whether the file is there, it says try_later" {
  is_there = each(true, false)
  request = requests[each(0..3)]
  with_saved_file(() => {
    if not is_there { remove_file(cover_path) }
    main_host().edit_disk(disk => { disk.failing_calls = [0] })
    expect send("ann", request) == "refused 5 try_later"
    expect send("ann", request) == if is_there { "saved" } else { "refused 13 unavailable" }
  })
}

test "a folder isn't taken for an empty spread's file" {
  empty = draft("cover.pdf", 2, "")
  with_saved_file(() => {
    main_host().run_function(() => io.make_folders("data/spreads/cover.pdf/r2-cover.pdf"))
    expect send("ann", empty.announce()) == "refused 5 try_later"
  })
}
