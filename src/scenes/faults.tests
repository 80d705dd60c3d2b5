// Crashes, failing disks and commands that run at the same time.
import server/scenarios { check_all_or_nothing, check_concurrent }
import ./helpers {
  bus_cy, bus_en, prepare_work, replace_in, surveyed, welsh, with_fare_waiting_before_v8,
  with_paper, with_sidebars,
}

with scenarios

table Run | arguments: Str {
  survey  | "survey cy en"
  confirm | "confirm cy/newyddion/ffair.md en/news/fair.md"
  rival   | "confirm cy/newyddion/ffair.md en/letter.md"
  reject  | "reject cy/newyddion/ffair.md en/news/fair.md"
  settle  | "settle cy/newyddion/ffair.md en/news/fair.md"
}

test "two commands at once act as if one ran after the other" (first: Run, second: Run) {
  set_time_limit(120s)
  with_paper(() => {
    prepare_work()
    check_concurrent(first.arguments, second.arguments)
  })
}

test "whatever fails, the records are the old ones or the new ones" {
  set_time_limit(120s)
  command = each(Run.all)
  with_paper(() => {
    prepare_work()
    check_all_or_nothing(command.arguments, reads: ["pairs", "changes", "survey cy en --dry-run"])
  })
}

// Leaves a change that has been reported, and another edit to the same page that hasn't.
fn prepare_second_edit() {
  prepare_work()
  replace_in(welsh, "Mwy.", "Llai.")
}

test "whatever fails, a survey loses no text that a change needs" {
  set_time_limit(120s)
  with_paper(() => {
    prepare_second_edit()
    check_all_or_nothing("survey cy en", reads: ["changes"])
  })
}

test "a command that runs beside another loses no text that a change needs" {
  set_time_limit(120s)
  with_paper(() => {
    prepare_second_edit()
    check_concurrent(each("changes", "survey cy en"), each(Run.all).arguments, reads: ["changes"])
  })
}

fn prepare_new_names() {
  replace_in(bus_en, "£2.40", "£2.50")
  _ = surveyed()
  replace_in(bus_en, "£2.50", "£2.60")
}

test "whatever fails, new names come with all of their digests and text, or not at all" {
  set_time_limit(120s)
  with_sidebars(() => {
    prepare_new_names()
    check_all_or_nothing("survey cy en --ignore sidebar", reads: [
      "changes",
      "survey cy en --dry-run",
    ])
  })
}

test "new names come with all of their digests and text beside another command" {
  set_time_limit(120s)
  with_sidebars(() => {
    prepare_new_names()
    other = each("survey cy en --ignore promo --dry-run", "settle {bus_cy} {bus_en}")
    check_concurrent("survey cy en --ignore sidebar", other, reads: ["changes"])
  })
}

test "whatever fails, an upgrade to v8 comes with all of its digests and text, or not at all" {
  set_time_limit(120s)
  with_fare_waiting_before_v8(() => check_all_or_nothing("survey cy en", reads: [
    "changes",
    "survey cy en --dry-run",
  ]))
}
