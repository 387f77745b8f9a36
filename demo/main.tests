import system { FakeLog, FakeStdout }

test "the demo previews a plan, has it refused, undoes an edit, and follows a rule" {
  var stdout = FakeStdout.new()
  code = with Console = edit stdout, Log = FakeLog.new() { main() }
  expect code == 0
  expect stdout.out.utf8_lossy().lines() == [
    "The plan:",
    `- ["mailer"]: {image: "mailer:2", replicas: 1, storage: memory}`,
    `~ ["queue"].storage: memory -> disk(20 GB)`,
    `+ ["search"]: {image: "search:8", replicas: 1, storage: disk(100 GB)}`,
    `~ ["web"].image: "web:1.4" -> "web:1.5"`,
    `~ ["web"].replicas: 2 -> 4`,
    `Nothing was deployed. ["web"].replicas: expected 2, but found 3`,
    "",
    "After four edits and an undo:",
    `+ sections[0]: {title: "Gulls and terns", sections: []}`,
    `+ sections[1].sections[0]: {title: "Barn owl", sections: []}`,
    "",
    "Both changes to the firewall:",
    `+ [dns] at 1: {id: "dns", port: 53}`,
    `- [mail] at 2: {id: "mail", port: 25}`,
    `~ [ssh].port: 22 -> 2222`,
    `> [web]: moved from 1 to 0`,
    `[{id: "web", port: 80}, {id: "dns", port: 53}, {id: "ssh", port: 2222}]`,
  ]
}
