import test_tabs { BrowserTab, css, open_blank_tab, open_tab }
import ./chart
import ./helpers
import ./instruments { ledger_in, lift_and_load_in }
import ./player {
  Saved, choose, close_hangar, fly_kept, keep_as, keep_flying_as, names_in, open_hangar, open_table,
  remarks_in, saved_in, stroke,
}
import ./shapes { Shape }

with test_tabs

fn outcome_in(tab: BrowserTab) -> Text { tab.texts(css(".naming p")).join("") }

// The paths of a kept balloon's picture, one for each dye and then its walls and vents.
fn picture_of(tab: BrowserTab, name: Str) -> List<Text> {
  List.filled_by(11, layer => {
    path = css(`svg[aria-label="Picture of ` + name + `"] path:nth-child(` + "{layer + 1})")
    tab.attribute(path, "d") else panic("a path has an outline")
  })
}

test "Keep at the drawing table keeps the present drawing, which outlasts a reload" {
  tab = open_tab("/")
  open_hangar(tab)
  expect tab.is_visible("Nothing is kept yet. Name the balloon that's flying, and keep it.")
  close_hangar(tab)
  tab.click("Draw")
  tab.click("Clear")
  tab.click("Keep")
  expect tab.is_focused("Name")
  keep_as(tab, "  Collar ")
  expect outcome_in(tab) == "Kept as “Collar”." and tab.value("Name") == ""
  tab.reload()
  open_hangar(tab)
  expect tab.texts(css(".hangar li small")) == ["Best flight: 0 hovers"]
  expect names_in(tab) == ["Collar"] and tab.is_visible("1 of 24")
  expect picture_of(tab, "Collar")[0].starts_with("M31 39v1h-6v-1z")
  expect picture_of(tab, "Collar")[1..].all(path => path.is_empty())
}

test "a dye has its own color on the bar and in a kept balloon's picture" {
  tab = open_table()
  expect tab.attribute("Orange", "style") == "background-color: rgb(255, 122, 31);"
  keep_flying_as(tab, "Bun")
  open_hangar(tab)
  expect tab.attribute(css(".hangar li path:nth-child(2)"), "fill") == "#ff7a1fff"
}

test "keeping under a name that's taken asks first, whatever its case" {
  tab = open_tab("/")
  for (shape, name) in [("Fox", "Reynard"), ("Whale", "Moby")] {
    choose(tab, shape)
    keep_flying_as(tab, name)
  }

  choose(tab, "Fox")
  open_hangar(tab)
  (whale, fox) = (picture_of(tab, "Moby"), picture_of(tab, "Reynard"))
  keep_as(tab, "MOBY")
  expect tab.is_visible("Replace “Moby”?")
  if each(true, false) { tab.click("Cancel") } else { tab.press("escape") }
  expect names_in(tab) == ["Moby", "Reynard"] and picture_of(tab, "Moby") == whale
  keep_as(tab, "MOBY")
  tab.click("Replace")
  expect names_in(tab) == ["MOBY", "Reynard"] and picture_of(tab, "MOBY") == fox and fox != whale
}

test "a name that's blank or too long isn't kept, and any other shows just as it was typed" {
  tab = open_tab("/")
  open_hangar(tab)
  for name in ["   ", "x".repeat(31)] {
    keep_as(tab, name)
    expect outcome_in(tab) == "A name needs 1 to 30 characters." and names_in(tab) == []
  }

  keep_as(tab, "<b>Zoë & 月?</b>")
  tab.reload()
  open_hangar(tab)
  expect names_in(tab) == ["<b>Zoë & 月?</b>"]
}

test "a flag counts as two of a name's 30 characters" {
  tab = open_tab("/")
  open_hangar(tab)
  keep_as(tab, "🇳🇴".repeat(16))
  expect outcome_in(tab) == "A name needs 1 to 30 characters." and names_in(tab) == []
  keep_as(tab, "🇳🇴".repeat(15))
  expect names_in(tab) == ["🇳🇴".repeat(15)]
}

test "if the browser won't save, the page says so, and nothing is added or replaced" {
  tab = open_tab("/")
  open_hangar(tab)
  keep_as(tab, "Moby")
  tab.set_storage_full(true)
  name = each("Dick", "MOBY")
  keep_as(tab, name)
  if name == "MOBY" { tab.click("Replace") }
  expect outcome_in(tab) == "This browser wouldn't save that, so the hangar is as it was."
  expect names_in(tab) == ["Moby"] and tab.value("Name") == name
}

test "a damaged entry is passed over, and the others stay through the next change" {
  tab = open_tab("/")
  open_hangar(tab)
  keep_as(tab, "Moth-eaten")
  key = tab.stored_keys(:local)[0]
  keep_as(tab, "Sound")
  saved = tab.stored(:local, key) else panic("nothing was saved")
  (from, to) = each(
    ("}", ""),
    ("Moth-eaten", ""),
    (`"000`, `"00`),
    (`"000`, `"900`),
    (`"best":0`, `"best":-1`),
  )
  expect saved.contains(from)
  tab.store(:local, key, saved.replace(from, to))
  tab.reload()
  open_hangar(tab)
  expect names_in(tab) == ["Sound"]
  keep_as(tab, "New")
  expect names_in(tab) == ["New", "Sound"] and tab.stored(:local, key) == saved.replace(from, to)
}

test "a yes doesn't replace a drawing that another tab kept while the question was up" {
  (tab, other) = (open_tab("/"), open_tab("/"))
  open_hangar(tab)
  keep_as(tab, "Moby")
  keep_as(tab, "moby")
  choose(other, "Fox")
  open_hangar(other)
  keep_as(other, "MOBY")
  other.click("Replace")
  fox = picture_of(other, "MOBY")
  tab.click("Replace")
  expect tab.is_visible("Replace “MOBY”?")
  tab.click("Cancel")
  expect names_in(tab) == ["MOBY"] and picture_of(tab, "MOBY") == fox
}

test "a kept balloon flies as a ready-made one does, and strokes change only the one that's flying" {
  set_time_limit(240s)
  tab = open_tab("/")
  choose(tab, "Whale")
  stroke(tab, "Dye", ["shift+up", "shift+up", "shift+up"])
  whale = saved_in(tab).flying
  keep_flying_as(tab, "  Moby ")
  choose(tab, "Rabbit")
  stroke(tab, "Dye", [])
  rabbit = saved_in(tab).flying
  expect whale != Shape.whale.pattern() and rabbit != Shape.rabbit.pattern()
  tab.reload()
  open_hangar(tab)
  expect tab.texts(css(".hangar h3, .hangar small")) == ["Moby", "Best flight: 0 hovers"]

  // The Whale has no gold, but for this spot.
  expect picture_of(tab, "Moby")[0].contains("M30 26v1h-3v-1z")
  tab.click("Fly Moby")
  expect lift_and_load_in(tab) == (0, 265) and ledger_in(tab).at_first == 2080
  expect saved_in(tab) == Saved { flying: whale, own: rabbit }
  stroke(tab, "Cut", List.filled(4, "shift+right"), along: List.filled(8, "shift+up"))
  (tailless, lighter) = (saved_in(tab).flying, lift_and_load_in(tab))
  fly_kept(tab, "Moby")
  expect lighter != (0, 265) and lift_and_load_in(tab) == (0, 265)
  expect saved_in(tab) == Saved { flying: whale, own: tailless }
  tab.click("Undo")
  expect lift_and_load_in(tab) == lighter
}

fn rename(tab: BrowserTab, name: Str, to: Str) {
  tab.click("Rename {name}")
  tab.type("New name", to)
  tab.press("enter")
}

test "the hangar holds 24, the latest kept first, and is the same in a tab that was open all along" {
  set_time_limit(480s)
  (tab, other) = (open_tab("/"), open_tab("/"))
  open_hangar(other)
  open_hangar(tab)
  for number in 1..=24 { keep_as(tab, "No. {number}") }
  var names: List<Text> = List.filled_by(24, index => "No. {24 - index}")
  keep_as(tab, "Spare")
  expect outcome_in(tab)
    == "The hangar is full, with 24 balloons. Delete one, or replace one by keeping under its name."
  expect names_in(tab) == names
  keep_as(tab, "No. 7")
  tab.click("Replace")
  names.insert(0, names.remove(17))
  expect names_in(tab) == names
  rename(tab, "No. 22", "Renamed")
  names[3] = "Renamed"
  expect names_in(tab) == names
  tab.click("Delete No. 24")
  tab.click("Delete")
  keep_as(tab, "Spare")
  _ = names.remove(1)
  names.insert(0, "Spare")
  expect names_in(tab) == names and names_in(other) == names and names.size == 24
}

test "renaming to another's name or to none is refused, but a name's own case can change" {
  tab = open_tab("/")
  open_hangar(tab)
  for name in ["Moby", "Dick"] { keep_as(tab, name) }
  rename(tab, "Dick", " moby")
  expect remarks_in(tab) == "Another balloon is called “Moby”."
  rename(tab, "Dick", " ")
  expect remarks_in(tab) == "A name needs 1 to 30 characters."

  // Escape only ends the renaming.
  tab.press("escape")
  expect names_in(tab) == ["Dick", "Moby"] and tab.is_focused("Rename Dick")
  rename(tab, "Moby", "MOBY ")
  expect names_in(tab) == ["Dick", "MOBY"] and tab.is_focused("Rename MOBY")
  tab.set_storage_full(true)
  rename(tab, "Dick", "Richard")
  expect remarks_in(tab) == "This browser wouldn't save that, so the hangar is as it was."
  expect names_in(tab) == ["Dick", "MOBY"]
}

test "deleting asks first, and spares a drawing that another tab kept while the question was up" {
  (tab, other) = (open_tab("/"), open_tab("/"))
  keep_flying_as(tab, "Moby")
  open_hangar(tab)
  tab.click("Delete Moby")
  expect tab.is_visible("Delete “Moby”?")
  tab.click("Cancel")
  tab.click("Delete Moby")
  choose(other, "Fox")
  open_hangar(other)
  keep_as(other, "Moby")
  other.click("Replace")
  tab.click("Delete")
  expect remarks_in(tab) == "Another tab has just changed that balloon, so it was left alone."
  expect names_in(tab) == ["Moby"]
  tab.click("Delete Moby")
  tab.click("Delete")
  expect names_in(tab) == [] and names_in(other) == []
}

test "a tab that missed another's Keep doesn't lose it, or take its name unasked" {
  tab = open_tab("/")
  open_hangar(tab)
  keep_as(tab, "Moby")
  saved = tab.stored(:local, tab.stored_keys(:local)[0]) else panic("nothing was saved")
  tab.store(:local, "hangar/unheard", saved.replace("Moby", "Dick"), is_heard: false)
  keep_as(tab, "dick")
  tab.click("Cancel")
  keep_as(tab, "Ahab")
  expect names_in(tab).sorted() == ["Ahab", "Dick", "Moby"]
}

test "a hangar that's full of the busiest drawings and longest names can be used in any way" {
  set_time_limit(480s)
  tab = open_blank_tab()
  for number in 0..24 {
    (name, symbols) =
      ("🎈".repeat(28) + number.zero_pad(2), chart.write(helpers.jumble(u64(number))))
    entry = `{"name":"` + name + `","chart":"` + symbols + `","best":3,"turn":` + "{number}}"
    tab.store(:local, "hangar/{number}", entry)
  }

  tab.visit("/")
  fly_kept(tab, "{"🎈".repeat(28)}05")
  expect saved_in(tab).flying == helpers.jumble(5)
  open_hangar(tab)
  expect names_in(tab).size == 24
  tab.run_random_steps(40)
}
