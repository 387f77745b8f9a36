// A deployment tool previews a change to its configuration, an editor undoes its edits, and a
// firewall's rules are followed by their ids.

import delta { Answer, Empty, Entries, Items, ItemsById, Job, Leaf, OneOf2 }
import delta { Record2, Record3, Variant2 }

data Service { image: Text, replicas: Int, storage: Storage = :memory }
type Storage = memory | disk(gigabytes: Int)
type Config = Map<Text, Service>

// A patch's type has the same shape as its differ.
type StoragePatch = Variant2<Storage, Empty, Leaf<Int>>
type ServicePatch = Record3<Leaf<Text>, Leaf<Int>, StoragePatch>
type ConfigPatch = Entries<Text, Service, ServicePatch>

fn storage(take job: Job<Storage, StoragePatch>) -> Answer<Storage, StoragePatch> {
  delta.variant2(
    job,
    value => match value {
      :memory => :first(())
      :disk(size) => :second(size)
    },
    (held: OneOf2<(), Int>) => match held {
      :first(_) => :memory
      :second(size) => :disk(size)
    },
    "memory",
    delta.empty,
    "disk",
    size => delta.leaf(size, (a, b) => a == b, gigabytes => "{gigabytes} GB"),
  )
}

fn service(take job: Job<Service, ServicePatch>) -> Answer<Service, ServicePatch> {
  delta.record3(
    job,
    value => (value.image, value.replicas, value.storage),
    (image, replicas, kind) => Service { image, replicas, storage: kind },
    "image",
    delta.text,
    "replicas",
    delta.plain,
    "storage",
    storage,
  )
}

fn config(take job: Job<Config, ConfigPatch>) -> Answer<Config, ConfigPatch> {
  delta.text_map(job, service)
}

fn deploy() {
  var live: Config = Map.of_pairs([
    ("web", Service { image: "web:1.4", replicas: 2 }),
    ("queue", Service { image: "queue:3", replicas: 1 }),
    ("mailer", Service { image: "mailer:2", replicas: 1 }),
  ])

  var wanted = copy live
  wanted["web"] = Service { image: "web:1.5", replicas: 4 }
  wanted["queue"].storage = :disk(20)
  wanted["search"] = Service { image: "search:8", replicas: 1, storage: :disk(100) }
  _ = wanted.swap_remove("mailer")

  plan = delta.diff(config, live, wanted)
  Console.print("The plan:\n{delta.report(config, plan)}")

  // Someone scales the site by hand before the plan is approved.
  live["web"].replicas = 3
  _ = delta.apply(config, live, plan) catch conflict {
    Console.print("Nothing was deployed. {conflict}")
    return
  }
}

data Section { title: Text, sections: List<Section> = [] }

// A recursive type's patch is recursive too, so it needs a name and a Box.
type SectionPatch = distinct Box<Record2<Leaf<Text>, Items<Section, SectionPatch>>>

fn section(take job: Job<Section, SectionPatch>) -> Answer<Section, SectionPatch> {
  // allow(may-not-terminate): each call is about a smaller part of a value or a patch.
  delta.recursive(
    job,
    patch => patch.value,
    SectionPatch,
    fields => delta.record2(
      fields,
      value => (value.title, value.sections),
      (title, sections) => Section { title, sections },
      "title",
      delta.text,
      "sections",
      sections => delta.list(sections, section),
    ),
  )
}

type Editor { outline: Section, history: List<SectionPatch?> = [] }

fn Editor.change(edit self, action: fn(edit Section)) {
  before = copy @outline
  action(edit @outline)
  @history.push(delta.diff(section, before, @outline))
}

fn Editor.undo(edit self) {
  last = @history.pop() else return
  @outline = delta.apply(section, copy @outline, delta.invert(section, last))
}

fn Editor.summary(self) -> Text {
  var session: SectionPatch? = none
  for patch in @history { session = delta.compose(section, session, patch) }
  delta.report(section, session)
}

fn write_book() {
  var editor = Editor { outline: Section { title: "Birds", sections: [Section { title: "Owls" }] } }
  editor.change(book => book.sections.insert(0, Section { title: "Gulls" }))
  editor.change(book => book.sections[0].title = "Gulls and terns")
  editor.change(book => book.sections[1].sections.push(Section { title: "Barn owl" }))
  editor.change(book => book.sections.clear())
  editor.undo()
  Console.print("\nAfter four edits and an undo:\n{editor.summary()}")
}

data Rule { id: Text, port: Int }
type RulesPatch = ItemsById<Text, Rule, Record2<Leaf<Text>, Leaf<Int>>>

fn firewall(take job: Job<List<Rule>, RulesPatch>) -> Answer<List<Rule>, RulesPatch> {
  delta.list_by_id(
    job,
    rule => rule.id,
    (a, b) => a < b,
    id => id,
    rule => delta.record2(
      rule,
      value => (value.id, value.port),
      (id, port) => Rule { id, port },
      "id",
      delta.text,
      "port",
      delta.plain,
    ),
  )
}

fn guard_ports() {
  ssh = Rule { id: "ssh", port: 22 }
  web = Rule { id: "web", port: 80 }
  mail = Rule { id: "mail", port: 25 }
  rules: List<Rule> = [ssh, web, mail]

  // Two people start from the same rules. One reorders them, and the other changes a port.
  reorder = delta.diff(firewall, rules, [web, Rule { id: "dns", port: 53 }, ssh])
  new_port = delta.diff(firewall, rules, [Rule { ..ssh, port: 2222 }, web, mail])

  both = delta.compose(firewall, reorder, new_port)
  Console.print("\nBoth changes to the firewall:\n{delta.report(firewall, both)}")
  Console.print(delta.show(firewall, delta.apply(firewall, rules, both)))
}

fn main() {
  deploy()
  write_book()
  guard_ports()
}
