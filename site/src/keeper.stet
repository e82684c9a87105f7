// Keeps the hangar in the browser. Each balloon has a key of its own, so damage to one, or another
// tab's change to it, can't touch the others.
import json { Json }
import storage
import widgets/toasts
import ./chart
import ./hangar { Hangar, Kept, Refusal }
import ./names { Name }
import ./pattern { Pattern }

const prefix = "hangar/"

data Entry { name: Name, chart: Text, best: Size, turn: Int }
Entry is Json { is_saved = true }

// Why a change wasn't made.
pub type Setback = refused(Refusal) | unsaved

pub fn Setback.words(self) -> Text {
  match self {
    :refused(:full) => "The hangar is full, with {hangar.capacity} balloons. Delete one, or replace one by keeping under its name."
    :refused(:taken(holder)) => "Another balloon is called “{holder.name}”."
    :refused(:changed) => "Another tab has just changed that balloon, so it was left alone."
    :unsaved => "This browser wouldn't save that, so the hangar is as it was."
  }
}

var present = load()
live other_tabs = storage.watch(prefix, on.outside_change: look_again())

pub live balloons = @present.latest_first()
pub live on_shore = @balloons[..min(@balloons.size, 3)].map(balloon => balloon.drawn)

pub fn look_again() { @present = load() }

fn load() -> Hangar {
  Hangar(Storage.keys(:local).filter_map(key => load_one(key)))
}

fn load_one(key: Str) -> Kept? {
  id = try key.strip_prefix(prefix)
  entry = try json.try_decode<Entry>(try Storage.get(:local, key))
  drawn = try chart.read(entry.chart)
  Kept { id, name: entry.name, drawn, best: entry.best, turn: entry.turn }
}

// Changes the hangar as it's saved now, which this tab may not have heard of yet. Only the balloons
// that differ are written, and the page shows only what was really saved.
pub fn change(make_change: fn(edit Hangar) fails Refusal) fails Setback {
  look_again()
  before = @present
  var after = copy before
  make_change(edit after) catch refusal { fail Setback.refused(refusal) }
  var is_saved = true
  for id, balloon in after.kept {
    if before.kept.get(id) != balloon and not save(id, balloon) { is_saved = false }
  }

  for id, _ in before.kept {
    if not after.kept.has(id) and not save(id, none) { is_saved = false }
  }

  look_again()
  if not is_saved { fail Setback.unsaved }
}

pub fn record(flown: Pattern, hovers: Size) {
  change((edit it) => it.record(flown, hovers)) catch _ {
    toasts.show("This browser wouldn't save your best flight.", kind: :warning)
  }
}

fn save(id: Str, balloon: Kept?) -> Bool {
  text = balloon.map(it => {
    json.encode(Entry { name: it.name, chart: chart.write(it.drawn), best: it.best, turn: it.turn })
  })

  Storage.set(:local, "{prefix}{id}", text)
}
