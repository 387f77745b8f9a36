import delta { Answer, Change, Conflict, Job, Leaf, Record2 }
import delta { apply, changes, compose, diff, plain, record1, record2, report, text }
import ./laws { check_laws }

data Server { host: Text, port: Int }
type ServerPatch = Record2<Leaf<Text>, Leaf<Int>>

fn server(take job: Job<Server, ServerPatch>) -> Answer<Server, ServerPatch> {
  record2(
    job,
    s => (s.host, s.port),
    (host, port) => Server { host, port },
    "host",
    text,
    "port",
    plain,
  )
}

data Site { server: Server }

fn site(take job: Job<Site, ServerPatch>) -> Answer<Site, ServerPatch> {
  record1(job, s => s.server, s => Site { server: s }, "server", server)
}

fn at(host: Str, port: Int) -> Server { Server { host, port } }

test "a patch holds only the fields that changed" {
  expect diff(server, at("a", 1), at("a", 2)) == some((none, some(Leaf { before: 1, after: 2 })))
}

test "a patch expects nothing of the fields that it leaves alone" {
  expect apply(server, at("b", 1), diff(server, at("a", 1), at("a", 2))) == at("b", 2)
}

test "a conflict in a later field leaves the earlier one unpatched" {
  patch = diff(server, at("a", 1), at("b", 2))
  var current = at("a", 9), message = ""
  { current = apply(server, current, patch) } catch conflict { message = "{conflict}" }
  expect message == "port: expected 1, but found 9"
  expect current == at("a", 9)
}

test "changes and conflicts have the path to their field" {
  patch = diff(site, Site { server: at("a", 1) }, Site { server: at("b", 2) })
  expect report(site, patch) == """
    ~ server.host: "a" -> "b"
    ~ server.port: 1 -> 2
    """

  expect changes(site, patch)[1]
    == Change { path: [:field("server"), :field("port")], before: "1", after: "2" }

  conflict = Conflict { path: [:field("server"), :field("host")], expected: `"a"`, found: `"b"` }
  expect apply(site, Site { server: at("b", 1) }, patch) fails refusal and refusal == conflict
  expect compose(site, patch, patch) fails refusal and refusal == conflict
}

test "a whole record is shown with its fields' names" {
  expect delta.show(site, Site { server: at("a", 1) }) == `{server: {host: "a", port: 1}}`
}

test "records keep the laws" {
  servers = [at("a", 1), at("a", 2), at("a", 3), at("b", 1), at("b", 2), at("c", 1)]
  check_laws(server, servers)
  check_laws(site, servers.map(s => Site { server: s }))
}
