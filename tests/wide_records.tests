import delta { Answer, Conflict, Job, Leaf, Record2, Record6 }
import delta { apply, convert, convert_patch, diff, plain, record2, record6, report, text }
import ./laws { check_laws }

data Week { mon: Int, tue: Int, wed: Int, thu: Int, fri: Int, sat: Int, sun: Int }

type Day = Leaf<Int>
type WeekPatch = Record6<Day, Day, Day, Day, Day, Record2<Day, Day>>

// record6 calls record5, and so on, so this covers them all.
fn week(take job: Job<Week, WeekPatch>) -> Answer<Week, WeekPatch> {
  record6(
    job,
    w => (w.mon, w.tue, w.wed, w.thu, w.fri, (w.sat, w.sun)),
    (mon, tue, wed, thu, fri, end) => Week { mon, tue, wed, thu, fri, sat: end.0, sun: end.1 },
    "mon",
    plain,
    "tue",
    plain,
    "wed",
    plain,
    "thu",
    plain,
    "fri",
    plain,
    "",
    end => record2(end, both => both, (sat, sun) => (sat, sun), "sat", plain, "sun", plain),
  )
}

fn week_by(hours: fn(Int) -> Int) -> Week {
  Week {
    mon: hours(0),
    tue: hours(1),
    wed: hours(2),
    thu: hours(3),
    fri: hours(4),
    sat: hours(5),
    sun: hours(6),
  }
}

fn working_on(day: Int) -> Week {
  week_by(at => if at == day { 8 } else { 0 })
}

const days: [Str; _] = ["mon", "tue", "wed", "thu", "fri", "sat", "sun"]

test "each field has its own name, even in a nameless group" {
  day = each(0..7)
  patch = diff(week, week_by(_ => 0), working_on(day))
  expect report(week, patch) == "~ {days[day]}: 0 -> 8"
  expect apply(week, working_on(day), patch) fails refusal and refusal.path == [:field(days[day])]
}

test "a wide record's patch has its fields in order" {
  patch = diff(week, week_by(_ => 0), week_by(day => day)) else panic("they differ")
  expect patch.0 is none
  expect [patch.1?.after, patch.2?.after, patch.3?.after, patch.4?.after] == [1, 2, 3, 4]
  expect patch.5?.0?.after == 5 and patch.5?.1?.after == 6
}

test "a nameless group's fields are shown as the record's own" {
  expect delta.show(week, week_by(day => day))
    == `{mon: 0, tue: 1, wed: 2, thu: 3, fri: 4, sat: 5, sun: 6}`
}

test "wide records keep the laws" {
  check_laws(week, List.filled_by(7, working_on) + [week_by(_ => 0), week_by(day => day + 1)])
}

type UserId = distinct Text
data Rename { from: Text, to: Text }

fn user_id(take job: Job<UserId, Rename>) -> Answer<UserId, Rename> {
  convert_patch(
    job,
    rename => Leaf { before: rename.from, after: rename.to },
    leaf => Rename { from: leaf.before, to: leaf.after },
    id => convert(id, value => Text(value), name => UserId(name), text),
  )
}

test "a value and its patch can have the user's own types" {
  patch = diff(user_id, "ann", "bo")
  expect patch == Rename { from: "ann", to: "bo" }
  expect report(user_id, patch) == `~ "ann" -> "bo"`
  expect apply(user_id, "cy", patch) fails Conflict { path: [], .. }
  expect delta.show(user_id, "ann") == `"ann"`
  check_laws(user_id, [UserId("ann"), UserId("bo"), UserId("cy")])
}
