// These scenes send an upload's last byte, so that its file is checked and saved.
import tasks
import server/scenarios {
  count_files_containing, power_loss, read_file, remove_file, start, write_file,
}
import ./client { draft, send, taken }
import ./scenes { cover, cover_path, digits, with_private_server }

with scenarios

test "the file is saved when its last byte arrives, and stays saved" {
  with_private_server(() => {
    expect send("ann", cover.announce()) == "gaps 0..10"
    expect send("ann", cover.chunk(1, "123456789")) == "stored"
    expect read_file(cover_path) is none
    expect send("ann", cover.chunk(0, "01")) == "saved"

    power_loss()
    start([])
    expect send("later", cover.ask()) == "saved"
    expect send("later", cover.announce()) == "saved"
    expect send("later", cover.chunk(3, "345")) == "saved"
    expect send("later", cover.chunk(3, "3x5")) == "refused 8 contradiction"
    expect send("bo", draft("cover.pdf", 1, "abc").announce()) == taken("saved, 10 bytes")
    expect read_file(cover_path) == digits
    expect count_files_containing(digits) == 1
  })
}

test "a spread can be empty, and can have any ordinary name" {
  with_private_server(() => {
    for name in ["Pages 12–13: Fútbol.indd", "-rf", "a..b", "x".repeat(200)] {
      expect send("ann", draft(name, u32.max_value(), "").announce()) == "saved"
      expect read_file("data/spreads/{name}/r4294967295-{name}") == ""
    }
  })
}

test "an upload with the wrong checksum is dropped, and can start again" {
  with_private_server(() => {
    expect send("ann", cover.announce()) == "gaps 0..10"
    expect send("ann", cover.chunk(0, "wrong")) == "stored"
    expect send("ann", cover.chunk(5, "56789")) == "refused 10 bad_checksum"
    expect count_files_containing("wrong56789") == 0
    expect send("ann", cover.ask()) == "refused 6 not_announced"

    expect send("ann", cover.announce()) == "gaps 0..10"
    expect send("ann", cover.chunk(0, digits)) == "saved"
    expect read_file(cover_path) == digits
  })
}

test "two students who upload the same spread at once each get their own file" {
  with_private_server(() => {
    contents = ["aaabbb", "cccddd"]
    replies = simulate(only: [], () => tasks.map_index(2, i => {
      own = draft("cover.pdf", u32(i), contents[i])
      requests = [own.announce(), own.chunk(3, contents[i][3..]), own.chunk(0, contents[i][..3])]
      requests.map(request => send("student-{i}", request))
    }))

    for i in 0..2 {
      expect replies[i] == ["gaps 0..6", "stored", "saved"]
      expect read_file("data/spreads/cover.pdf/r{i}-cover.pdf") == contents[i]
    }
  })
}

test "connections that send one file at once add up to it" {
  with_private_server(() => {
    expect send("ann", cover.announce()) == "gaps 0..10"
    chunks = [cover.chunk(0, "0123"), cover.chunk(3, "3456"), cover.chunk(6, "6789")]
    replies = simulate(only: [], () => tasks.map_index(3, i => send("line-{i}", chunks[i])))
    expect replies.sorted() == ["saved", "stored", "stored"]
    expect read_file(cover_path) == digits
  })
}

test "a file that's in the way is never replaced, and a finished one may be taken away" {
  with_private_server(() => {
    write_file(cover_path, "the adviser's copy")
    expect send("ann", cover.announce()) == "gaps 0..10"
    expect send("ann", cover.chunk(0, digits)) == "refused 5 try_later"
    expect read_file(cover_path) == "the adviser's copy"

    remove_file(cover_path)
    expect send("ann", cover.ask()) == "saved"
    expect read_file(cover_path) == digits

    remove_file(cover_path)
    expect send("ann", cover.chunk(0, digits)) == "refused 13 unavailable"
    expect read_file(cover_path) is none
  })
}
