import ./helpers { box, box_with_pocket, paint_box }

fn Hangar.names(self) -> List<Text> { @latest_first().map(balloon => balloon.name) }

fn Hangar.named(self, name: Str) -> Kept {
  @find(balloon => balloon.name == name) else panic("{name} isn't kept")
}

fn full_hangar() -> Hangar {
  var hangar = Hangar([])
  for n in 1..=24 {
    _ = hangar.keep(Name("No. {n}"), box(), "{n}", none) catch _ { panic("room") }
  }

  hangar
}

test "a name that's taken is only kept once the player agrees to replace that very balloon" {
  var hangar = Hangar([])
  _ = hangar.keep("Moby", box(), "a", none)
  moby = hangar.named("Moby")
  expect hangar.keep("MOBY", Pattern(), "b", none) fails Refusal.taken(_)
  expect hangar.keep("MOBY", Pattern(), "b", moby) == "a"
  expect hangar.names() == ["MOBY"] and hangar.named("MOBY").drawn == Pattern()

  // That yes was for the box, which has gone.
  expect hangar.keep("moby", box_with_pocket(), "b", moby) fails Refusal.taken(_)
  expect hangar.delete(moby) fails Refusal.changed
  expect hangar.rename(moby, "Dick") fails Refusal.changed
}

test "a full hangar takes no new name, but its balloons can be replaced, renamed and deleted" {
  var hangar = full_hangar()
  expect hangar.keep("Spare", box(), "25", none) fails Refusal.full
  _ = hangar.keep("no. 7", Pattern(), "25", hangar.named("No. 7"))
  hangar.rename(hangar.named("No. 23"), "NO. 23")
  expect hangar.rename(hangar.named("No. 22"), "no. 1") fails Refusal.taken(_)
  expect hangar.names()[..4] == ["no. 7", "No. 24", "NO. 23", "No. 22"] and hangar.kept.size == 24
  hangar.delete(hangar.named("No. 24"))
  _ = hangar.keep("Spare", box(), "25", none)
  expect hangar.names()[..3] == ["Spare", "no. 7", "NO. 23"] and hangar.kept.size == 24
}

test "a replaced balloon keeps its best only if nothing but its dye has changed" {
  (brush, best) = each((pattern.Brush.dye(:blue), 3), (:vent, 0), (:wall, 0), (:cut, 0))
  was = Kept { id: "a", name: "Box", drawn: box(), best: 3, turn: 0 }
  var hangar = Hangar([was]), drawn = box()
  paint_box(edit drawn, brush, 20, 20, 21, 21)
  _ = hangar.keep("Box", drawn, "b", was)
  _ = hangar.keep("Twin", box(), "b", none)
  expect hangar.named("Box").best == best and hangar.named("Twin").best == 0
}

test "a flight raises the best of each balloon with its cloth, walls and vents, and lowers none" {
  var dyed = box(), with_scrap = box()
  paint_box(edit dyed, :dye(:blue), 0, 0, 28, 48)
  paint_box(edit with_scrap, :cloth(:red), 3, 3, 4, 4)
  var hangar = Hangar([
    Kept { id: "a", name: "Dyed", drawn: dyed, best: 1, turn: 4 },
    Kept { id: "b", name: "Champion", drawn: box(), best: 5, turn: 3 },
    Kept { id: "c", name: "Walled", drawn: box_with_pocket(), best: 0, turn: 2 },
    Kept { id: "d", name: "Scrappy", drawn: with_scrap, best: 0, turn: 1 },
  ])
  hangar.record(box(), 2)
  expect hangar.latest_first().map(balloon => balloon.best) == [2, 5, 0, 0]
}
