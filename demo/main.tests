import system { FakeLog, FakeStdout }

test "the demo previews a plan, has it refused, and undoes an edit" {
  var stdout = FakeStdout.new()
  code = with Console = edit stdout, Log = FakeLog.new() { main() }
  expect code == 0
  expect stdout.out.utf8_lossy().lines() == [
    "The plan:",
    `- ["mailer"]: {image: "mailer:2", replicas: 1, storage: memory}`,
    `~ ["queue"].storage: memory -> disk(20 GB)`,
    `+ ["search"]: {image: "search:8", replicas: 1, storage: disk(100 GB)}`,
    `~ ["web"].image: "web:1.4" -> "web:1.5"`,
    `~ ["web"].replicas: 2 -> 4`,
    `Nothing was deployed. ["web"].replicas: expected 2, but found 3`,
    "",
    "After four edits and an undo:",
    `+ sections[0]: {title: "Gulls and terns", sections: []}`,
    `+ sections[1].sections[0]: {title: "Barn owl", sections: []}`,
  ]
}
