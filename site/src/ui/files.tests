import random
import test_tabs { BrowserTab, css, open_blank_tab, open_tab, role, wait }
import ../planning/sketches { at, hall, off_mark_hall, on_marks }
import ../visits { enter, marks_tick, open_with, saved, total }

with test_tabs

const hall_before_marks: [u8] = embed "../planning/golden/hall_before_marks.json"

fn choose(tab: BrowserTab, item: Str) {
  tab.click("Courtyard")
  tab.click(item)
}

fn open_file(tab: BrowserTab, text: Str) {
  tab.add_file("plan.json", "application/json", text.bytes)
  tab.drop_files(css(".drop-zone"), ["plan.json"])
  wait(1s)
}

test "a new courtyard needs its size and its qibla, and Undo brings back the old one" {
  tab = open_with(hall())
  choose(tab, "Start a new one…")
  tab.click("Start drawing")
  tab.type("Qibla in degrees", "90")
  tab.type("Metres across", "3000")
  tab.click("Start drawing")
  expect saved(tab) == hall()

  tab.type("Metres across", "30.5")
  tab.click("Start drawing")
  expect saved(tab)
    == Courtyard { ..courtyard.rectangle(30_500, 15_000), qibla: 900, imam: at(2900, 750) }
  expect total(tab) == "0 places" and tab.count(css("dialog")) == 0
  tab.click("Undo")
  expect total(tab) == "70 places"
}

test "a courtyard that's saved to a file opens again" {
  tab = open_with(hall())
  enter(tab, "Name", " East court ")
  choose(tab, "Save to a file")
  [file] = tab.downloads() else panic("there's one download")
  expect file.name == "East-court.json"

  choose(tab, "Show the sample")
  expect tab.value("Name") == "Ministry courtyard"
  choose(tab, "Open a file…")
  open_file(tab, file.text())
  expect saved(tab) == Courtyard { ..hall(), name: "East court" } and tab.count(css("dialog")) == 0
}

test "a file's name has no slash or space, and a courtyard with no name still gets one" {
  (name, file_name) = each(("North / east yard", "North-east-yard.json"), ("", "courtyard.json"))
  tab = open_with(Courtyard { ..hall(), name })
  choose(tab, "Save to a file")
  expect tab.downloads().map(file => file.name) == [file_name]
}

test "a file that isn't a sound courtyard changes nothing" {
  tab = open_with(hall())
  choose(tab, "Open a file…")
  open_file(tab, each("milk, dates", json.encode(Courtyard { ..hall(), corners: [] })))
  expect tab.is_visible("That isn't a courtyard that this page can open.") and saved(tab) == hall()
}

test "if what's saved is damaged, the page says so and shows the sample" {
  tab = open_blank_tab()
  tab.store(:local, "courtyard", "[1, 2")
  tab.visit("/")
  expect tab.has_text(css(".note"), "couldn't be read")
    and tab.value("Name") == "Ministry courtyard"
}

test "planning goes on when the browser's storage is full" {
  tab = open_with(hall())
  tab.set_storage_full(true)
  enter(tab, "Row depth", "1.5")
  expect total(tab) == "56 places"
}

test "a courtyard that the sample replaced can be brought back after a reload" {
  tab = open_with(Courtyard { ..hall(), name: "East court" })
  choose(tab, "Show the sample")
  tab.reload()
  choose(tab, "Bring back East court")
  expect saved(tab) == Courtyard { ..hall(), name: "East court" } and total(tab) == "70 places"
}

type Replacement = sample | new | file

fn replace(tab: BrowserTab, replacement: Replacement) {
  match replacement {
    :sample => choose(tab, "Show the sample")
    :new => {
      choose(tab, "Start a new one…")
      tab.type("Qibla in degrees", "90")
      tab.click("Start drawing")
    }
    :file => {
      choose(tab, "Open a file…")
      open_file(tab, json.encode(Courtyard { ..hall(), name: "West court" }))
    }
  }
}

test "however a courtyard is replaced, and replaced again, it can be brought back" {
  set_time_limit(120s)
  (first, second) = each(
    (Replacement.sample, Replacement.new),
    (Replacement.new, Replacement.file),
    (Replacement.file, Replacement.sample),
  )

  tab = open_with(hall())
  replace(tab, first)
  replace(tab, second)
  expect saved(tab) != hall()
  tab.reload()
  choose(tab, "Bring back the one of 10.00 by 6.00 m")
  expect saved(tab) == hall()
}

test "the last five courtyards that were replaced are offered, apart from the sample and the one on show" {
  set_time_limit(120s)
  tab = open_with(hall())
  for name in ["A", "B", "C", "D", "E", "F"] {
    enter(tab, "Name", name)
    choose(tab, "Show the sample")
  }

  choose(tab, "Bring back D")
  tab.click("Courtyard")
  expect tab.texts(role(:menuitem))[4..]
    == ["Bring back F", "Bring back E", "Bring back C", "Bring back B"]
  tab.click("Bring back B")
  tab.click("Undo")
  tab.click("Courtyard")
  expect tab.texts(role(:menuitem))[4..]
    == ["Bring back F", "Bring back E", "Bring back C", "Bring back B"]
}

fn start_each(tab: BrowserTab, names: [Str]) {
  for name in names {
    choose(tab, "Start a new one…")
    tab.type("Name of the courtyard", name)
    tab.type("Qibla in degrees", "0")
    tab.click("Start drawing")
  }
}

// The names of those that the menu offers to bring back.
fn offered(tab: BrowserTab) -> List<Text> {
  tab.click("Courtyard")
  items = tab.texts(role(:menuitem))
  tab.press("escape")
  items.filter_map(item => item.strip_prefix("Bring back ").map(name => "{name}"))
}

test "bringing back one of five courtyards loses none, and nor does undoing or redoing that" {
  set_time_limit(120s)
  (presses, on_show, other) = each((0, "E", "F"), (1, "F", "E"), (2, "E", "F"))
  tab = open_tab("/")
  start_each(tab, ["A", "B", "C", "D", "E", "F"])
  choose(tab, "Bring back E")
  for press in ["Undo", "Redo"][..presses] { tab.click(press) }
  tab.reload()
  expect tab.value("Name") == on_show and offered(tab) == [other, "D", "C", "B", "A"]
}

test "the sample pushes the oldest courtyard out, and Undo puts the menu back as it was" {
  set_time_limit(120s)
  tab = open_tab("/")
  start_each(tab, ["A", "B", "C", "D", "E", "F"])
  choose(tab, "Show the sample")
  expect offered(tab) == ["F", "E", "D", "C", "B"]
  tab.click("Undo")
  expect offered(tab) == ["E", "D", "C", "B", "A"]
  tab.click("Redo")
  choose(tab, "Bring back B")
  expect offered(tab) == ["F", "E", "D", "C"]
}

test "switching between two courtyards, and changing each, loses no other" {
  set_time_limit(120s)
  tab = open_tab("/")
  start_each(tab, ["A", "B", "C"])
  for (name, qibla) in [("B", "1"), ("C", "2"), ("B", "3"), ("C", "4")] {
    choose(tab, css("[role=menuitem]:nth-child(5 of [role=menuitem])", text: "Bring back {name}"))
    enter(tab, "Qibla, from north", qibla)
  }

  expect offered(tab) == ["B", "A"]
  choose(tab, "Bring back B")
  expect tab.value("Qibla, from north") == "3"
}

test "two tabs that switch courtyards in turn lose none, and neither can undo the other's switch" {
  set_time_limit(120s)
  tab = open_tab("/")
  start_each(tab, ["A", "B", "C"])
  other = open_tab("/")
  choose(other, "Bring back A")
  expect tab.is_disabled("Undo")
  choose(tab, "Bring back B")
  expect other.is_disabled("Undo") and offered(other) == ["A", "C"]
  tab.click("Undo")
  expect other.value("Name") == "A" and offered(other) == ["C", "B"]
}

// A courtyard's name and its qibla. The first is on show, and the rest were left in turn before it.
type InReach = List<(Text, Int)>

// What an organizer would expect to have, after each step that Undo and Redo can go to.
data Memory { versions: List<InReach>, now: Size = 0 }

fn Memory.add(edit self, take next: InReach) {
  @versions.truncate(@now + 1)
  @versions.push(next)
  @now += 1
}

type Step = start | bring_back | change | undo | redo | reload

fn take_step(tab: BrowserTab, step: Step, number: Int, which: Int, edit memory: Memory) {
  var in_reach = copy memory.versions[memory.now]
  match step {
    :start => {
      start_each(tab, ["N{number}"])
      in_reach.insert(0, ("N{number}", 0))
      in_reach.truncate(6)
      memory.add(in_reach)
    }
    :bring_back => {
      chosen = in_reach.remove(1 + which % (in_reach.size - 1))
      choose(tab, "Bring back {chosen.0}")
      memory.add([chosen] + in_reach)
    }
    :change => {
      enter(tab, "Qibla, from north", "{number}")
      in_reach[0].1 = number
      memory.add(in_reach)
    }
    :undo => if memory.now > 0 {
      tab.click("Undo")
      memory.now -= 1
    }
    :redo => if memory.now + 1 < memory.versions.size {
      tab.click("Redo")
      memory.now += 1
    }
    :reload => {
      tab.reload()
      memory = Memory { versions: [in_reach] }
    }
  }
}

test "only a new courtyard pushes another out, and each comes back as it was last left" {
  set_time_limit(300s)
  var dice = random.new(each(1, 2, 3))
  tab = open_with(Courtyard { ..hall(), name: "Hall" })
  start_each(tab, ["A", "B", "C", "D"])
  tab.reload()
  var memory = Memory { versions: [["D", "C", "B", "A", "Hall"].map(name => ("{name}", 0))] }
  steps: List<Step> = Step.all + [:bring_back, :bring_back, :change, :undo, :undo]
  for number in 1..=25 {
    take_step(tab, steps[dice.below(steps.size)], number, dice.below(60), edit memory)
    names = memory.versions[memory.now].map(it => it.0)
    expect tab.value("Name") == names[0] and offered(tab).sorted() == names[1..].sorted()
  }

  tab.reload()
  for (name, qibla) in memory.versions[memory.now] {
    if tab.value("Name") != name { choose(tab, "Bring back {name}") }
    expect tab.value("Qibla, from north") == "{qibla}"
  }
}

test "a reload, and a file that's saved and opened, keep the limit and the ticks" {
  set_time_limit(120s)
  tab = open_tab("/")
  expect total(tab) == "492 places" and tab.value("People per metre of exit") == ""
  enter(tab, "People per metre of exit", "60")
  tab.type("Selected", "Door 2")
  tab.click(role(:checkbox, "Women"))
  (changed, places) = (saved(tab), total(tab))
  expect changed.people_per_metre == 60 and changed.items[4] is :door(door) and not door.ticks.women
  tab.reload()
  expect tab.value("People per metre of exit") == "60" and total(tab) == places
  choose(tab, "Save to a file")
  choose(tab, "Show the sample")
  expect tab.value("People per metre of exit") == ""
  choose(tab, "Open a file…")
  open_file(tab, tab.downloads()[0].text())
  expect saved(tab) == changed and total(tab) == places
}

test "a file keeps the tick for marks, and one from before there was a tick opens with it off" {
  set_time_limit(120s)
  tab = open_with(on_marks(off_mark_hall()))
  choose(tab, "Save to a file")
  choose(tab, "Open a file…")
  open_file(tab, hall_before_marks.utf8_lossy())
  expect not tab.is_checked(marks_tick) and saved(tab) == off_mark_hall()
  choose(tab, "Open a file…")
  open_file(tab, tab.downloads()[0].text())
  expect tab.is_checked(marks_tick) and saved(tab) == on_marks(off_mark_hall())
}
