// A list of tasks that's followed by id, for the tests of `list_by_id`.

import delta { Answer, ItemsById, Job, Leaf, Record3 }

pub data Task { id: Int, title: Text, done: Bool = false }
pub type Tasks = List<Task>

pub type TaskPatch = Record3<Leaf<Int>, Leaf<Text>, Leaf<Bool>>
pub type TasksPatch = ItemsById<Int, Task, TaskPatch>

pub fn task(take job: Job<Task, TaskPatch>) -> Answer<Task, TaskPatch> {
  delta.record3(
    job,
    value => (value.id, value.title, value.done),
    (id, title, done) => Task { id, title, done },
    "id",
    delta.plain,
    "title",
    delta.text,
    "done",
    delta.plain,
  )
}

pub fn agenda(take job: Job<Tasks, TasksPatch>) -> Answer<Tasks, TasksPatch> {
  delta.list_by_id(job, item => item.id, (a, b) => a < b, id => "#{id}", task)
}

// Tasks 1 to 6 are titled "a" to "f".
pub fn listed(ids: List<Int>, done: List<Int> = []) -> Tasks {
  ids.map(id => Task { id, title: "abcdef"[id - 1..id], done: done.has(id) })
}

pub fn reorder(before: List<Int>, after: List<Int>) -> TasksPatch? {
  delta.diff(agenda, listed(before), listed(after))
}

pub fn tick(id: Int) -> TasksPatch? { delta.diff(agenda, listed([id]), listed([id], done: [id])) }
