import system { FakeDisk }

with Fs, Disk, FileInfo, FileControl = FakeDisk.new()

test "each setting is optional, and only sender may repeat" {
  expect parse(each("", "# max-jump 1\n\n \t\n")) == Policy {}
  expect parse("\u{feff} max-jump\t 05 \r\n") == Policy { max_jump: 5 }
  expect parse("sender A@r\nsender b@r\nsender a@R") == Policy { senders: Set.of(["a@r", "b@r"]) }
}

test "a limit may be at either end of its range" {
  expect parse("max-jump 1\nmax-delete 0%") == Policy { max_jump: 1, max_delete: 0 }
  expect parse("max-delete 100%\nmax-jump 2147483647")
    == Policy { max_jump: 2_147_483_647, max_delete: 100 }
}

test "any other line is reported by its number" {
  line = each(
    "max-jump 0",
    "max-jump 2147483648",
    "max-jump 99999999999999999999",
    "max-jump +5",
    "max-jump 5%",
    "max-jump 5 # hours",
    "max-jump",
    "Max-Jump 5",
    "max-delete 10",
    "max-delete 101%",
    "max-delete -0%",
    "max-delete 1.5%",
    "max-delete 10 %",
    "max-delete %",
    "sender",
    "sender a@r b@r",
    "sender a@r,b@r",
    "sender <a@r>",
    " # indented",
  )
  expect parse("# limits\n\n{line}\nwrong too\n") fails BadLine { number: 3 }
}

test "a limit can't be repeated, even with the same number" {
  line = each("max-jump 5\n", "max-delete 0%\n")
  expect parse(line + line) fails BadLine { number: 2 }
}

test "only a comment may have bytes that aren't UTF-8" {
  io.make_folders("db")
  io.save("db/policy", concat(["# caf", [u8(0xe9)], "\nsender caf", [u8(0xe9)], "@r\n"]))
  expect load(io.Folder.open_to_read("db")) fails BadLine { number: 2 }
}

test "a policy may be missing, but not unreadable" {
  io.make_folders("db")
  expect load(io.Folder.open_to_read("db")) == Policy {}
  io.save("db/policy", "max-jump 5\n")
  Fs.denied = ["db/policy"]
  expect load(io.Folder.open_to_read("db")) fails io.Error { reason: :denied, .. }
}
