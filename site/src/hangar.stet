// The balloons that the player has kept, and what may be done with them.
import ./names { Name, is_same_name }
import ./pattern { Pattern, has_same_parts }

pub const capacity = 24

// `best` is its best flight, in hovers. A balloon that was kept later has a higher `turn`.
pub data Kept { key id: Text, name: Name, drawn: Pattern, best: Size, turn: Int }

pub type Refusal = full | taken(by: Kept) | changed

// Its balloons are found in the browser's storage, which any tab may have written. So the rules on
// their number and names are claims on the methods, and no balloon is dropped for breaking one.
pub type Hangar { pub readonly kept: Map<Text, Kept> }
  claim every id, balloon in @kept { balloon.id == id }
  claim every method {
    if old @kept.size <= 24 { @kept.size <= 24 }
  }
  claim every method {
    if has_no_namesakes(old @kept) { has_no_namesakes(@kept) }
  }

spec fn has_no_namesakes(kept: Map<Text, Kept>) -> Bool {
  every i, a in kept {
    every j, b in kept { i == j or not is_same_name(a.name, b.name) }
  }
}

pub fn Hangar.new(found: [Kept]) -> Hangar {
  var kept = Map<Text, Kept>()
  for balloon in found { kept[balloon.id] = balloon }
  Hangar { kept }
}

pub fn Hangar.latest_first(self) -> List<Kept> {
  claim is_permutation(result, @kept.values())
  claim every i in 1..result.size { result[i - 1].turn >= result[i].turn }

  @kept.values().sorted_by(balloon => -balloon.turn)
}

// Whether a balloon is still as the player saw it. Its best may have risen since.
fn Kept.is_still(self, seen: Kept) -> Bool {
  @id == seen.id and @name == seen.name and @drawn == seen.drawn
}

// `doomed` is the balloon that the player has agreed to replace. It returns the id that was used.
pub fn Hangar.keep(edit self, name: Name, drawn: Pattern, new_id: Str, doomed: Kept?) -> Text {
  require not @kept.has(new_id)
  claim if fails { identical(self, old self) }

  // The drawing is there under its name, as the latest.
  claim if succeeds {
    @kept.get(result)?.drawn == drawn and @kept.get(result)?.name == name
  }

  claim if succeeds and @kept.get(result) is some(latest) {
    every id, other in @kept { id == result or other.turn < latest.turn }
  }

  // No other balloon comes, and none changes but the one that the player agreed to replace.
  claim if succeeds {
    every id: Text { id == result or @kept.get(id) == old @kept.get(id) }
  }

  claim every id, was in old @kept {
    @kept.get(id) == was
      or (doomed?.id == id and doomed?.drawn == was.drawn and is_same_name(was.name, name))
  }

  // A new name is refused just when there's no room, and one that's taken adds no balloon.
  spec is_new = every _, other in old @kept { not is_same_name(other.name, name) }
  claim if is_new { succeeds == (old @kept.size < 24) } else { @kept.size == old @kept.size }

  // A yes is enough, even when it's full.
  claim if doomed is some(seen) and old @holds(seen) and is_same_name(seen.name, name) {
    succeeds or not has_no_namesakes(old @kept)
  }

  // It starts with no best, unless it replaces one that differs only in dye.
  claim if succeeds and @kept.get(result) is some(latest) {
    if old @kept.get(result) is some(was) and has_same_parts(was.drawn, drawn) {
      latest.best == was.best
    } else {
      latest.best == 0
    }
  }

  var latest = Kept { id: new_id, name, drawn, best: 0, turn: @next_turn() }
  if @find(other => is_same_name(other.name, name)) is some(holder) {
    if not (doomed is some(seen) and holder.is_still(seen)) { fail Refusal.taken(holder) }
    latest.id = holder.id
    if holder.drawn.differs_only_in_dye(drawn) { latest.best = holder.best }
  } else if @kept.size >= capacity {
    fail Refusal.full
  }

  @kept[latest.id] = latest
  latest.id
}

fn Hangar.next_turn(self) -> Int {
  claim every _, balloon in @kept { balloon.turn < result }

  var turn = 0
  for _, balloon in @kept { turn = max(turn, balloon.turn + 1) }
  turn
}

fn Hangar.find(self, is_wanted: fn(Kept) -> Bool) -> Kept? {
  for _, balloon in @kept {
    if is_wanted(balloon) { return balloon }
  }

  none
}

fn Hangar.holds(self, seen: Kept) -> Bool { @kept.get(seen.id) is some(now) and now.is_still(seen) }

pub fn Hangar.rename(edit self, seen: Kept, name: Name) {
  spec is_free = every id, other in old @kept {
    id == seen.id or not is_same_name(other.name, name)
  }

  claim succeeds == (old @holds(seen) and is_free)
  claim if succeeds { @kept.get(seen.id)?.drawn == seen.drawn }
  claim if fails { identical(self, old self) }
  claim @kept.size == old @kept.size
  claim every id, was in old @kept {
    @kept.get(id) == (if succeeds and id == seen.id { Kept { ..was, name } } else { was })
  }

  if not @holds(seen) { fail Refusal.changed }
  if @find(other => other.id != seen.id and is_same_name(other.name, name)) is some(holder) {
    fail Refusal.taken(holder)
  }

  if edit @kept.get(seen.id) is some(balloon) { balloon.name = name }
}

pub fn Hangar.delete(edit self, seen: Kept) {
  claim succeeds == old @holds(seen)
  claim if fails { identical(self, old self) } else { not @kept.has(seen.id) }
  claim every id: Text { id == seen.id or @kept.get(id) == old @kept.get(id) }

  // No drawing goes but the one that the player was asked about.
  claim every id, was in old @kept { @kept.has(id) or was.drawn == seen.drawn }

  if not @holds(seen) { fail Refusal.changed }
  _ = @kept.swap_remove(seen.id)
}

// The player has scored this many hovers in one flight of `flown`.
pub fn Hangar.record(edit self, flown: Pattern, hovers: Size) {
  claim @kept.size == old @kept.size
  claim every id, was in old @kept {
    is_alike = has_same_parts(was.drawn, flown)
    @kept.get(id)
      == (if is_alike and hovers > was.best { Kept { ..was, best: hovers } } else { was })
  }

  for _, edit balloon in @kept {
    if balloon.drawn.differs_only_in_dye(flown) { balloon.best = max(balloon.best, hovers) }
  }
}
