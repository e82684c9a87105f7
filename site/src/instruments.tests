// How the page's tests read the instruments.
import test_tabs { BrowserTab, css }

// Lifts, loads and the ledger are in kilograms. `degrees` is negative when the left side is low,
// and 0.0 just when the page says "level". A narrow window shows no ledger.
pub data Instruments {
  meters: F64,
  mark: Int,
  lift: Int,
  load: Int,
  degrees: F64,
  hovers: Int,
  ledger: Ledger?,
}

pub data Ledger { at_first: Int, entered: Int, left: Int, inside: Int }

// It panics unless every label and unit is in its place.
pub fn instruments_in(tab: BrowserTab) -> Instruments {
  shown = tab.texts(css("dt, dd"))
  read_instruments(shown) else panic("the instruments say {shown.join(", ")}")
}

pub fn load_in(tab: BrowserTab) -> Int { instruments_in(tab).load }

pub fn lift_and_load_in(tab: BrowserTab) -> (Int, Int) {
  shown = instruments_in(tab)
  (shown.lift, shown.load)
}

pub fn ledger_in(tab: BrowserTab) -> Ledger {
  instruments_in(tab).ledger else panic("the window is too narrow for the ledger")
}

// How many kilograms of air the page says have entered and left in these steps.
pub fn ledger_change(tab: BrowserTab, steps: fn()) -> (Int, Int) {
  before = ledger_in(tab)
  steps()
  after = ledger_in(tab)
  (after.entered - before.entered, after.left - before.left)
}

fn read_instruments(shown: [Text]) -> Instruments? {
  ["Height", height, "Lift", lifting, "Tilt", tilt, "Your hovers", hovers, ..] =
    shown else return none
  (meters, some(mark)) = height.cut_text(" of ") else return none
  (lift, some(load)) = lifting.cut_text(" of ") else return none
  Instruments {
    meters: try meters.to_float(),
    mark: try mark.strip_suffix(" m")?.to_int(),
    lift: try lift.to_int(),
    load: try read_kilograms(load),
    degrees: try read_tilt(tilt),
    hovers: try hovers.to_int(),
    ledger: if shown.size == 8 { none } else { try read_ledger(shown[8..]) },
  }
}

fn read_ledger(shown: [Text]) -> Ledger? {
  ["Air at first", at_first, "+ entered", entered, "− left", left, "= inside", inside] =
    shown else return none
  Ledger {
    at_first: try read_kilograms(at_first),
    entered: try read_kilograms(entered),
    left: try read_kilograms(left),
    inside: try read_kilograms(inside),
  }
}

fn read_kilograms(shown: Str) -> Int? { shown.strip_suffix(" kg")?.to_int() }

fn read_tilt(shown: Str) -> F64? {
  if shown == "level" { return 0.0 }
  (number, side) = shown.cut_text("° ")
  degrees = try number.to_float()
  if degrees <= 0.0 { return none }
  match try side {
    "left" => -degrees
    "right" => degrees
    else => none
  }
}
