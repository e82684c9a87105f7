// What the browser saves of the player's drawing, from one visit to the next.
import json { Json }
import page
import storage
import ./pattern { Pattern }
import ./shapes { Shape }

// `own` is Your drawing. Each stroke or Mirror that makes it gives it a new `stamp`, so that a tab
// can tell its own work from another's that looks the same.
data Sketchbook { flying: Pattern? = none, own: Pattern? = none, stamp: Text = "" }
Sketchbook is Json

type Version { drawn: Pattern?, stamp: Text }

// What one step did to Your drawing.
pub type Swap { from: Version, to: Version }

pub fn Swap.reversed(self) -> Swap { Swap { from: @to, to: @from } }

fn Sketchbook.version(self) -> Version { Version { drawn: @own, stamp: @stamp } }

fn Sketchbook.apply(edit self, swap: Swap) {
  // It replaces no drawing but the very one that it names.
  claim if old @own == swap.from.drawn and old @stamp == swap.from.stamp {
    @own == swap.to.drawn and @stamp == swap.to.stamp
  } else {
    self == old self
  }

  if @version() == swap.from { (@own, @stamp) = (swap.to.drawn, swap.to.stamp) }
}

fn Sketchbook.adopt(edit self, drawn: Pattern, stamp: Str) -> Swap {
  claim @own == drawn and @stamp == stamp

  // Undo puts back what was there, even if that was nothing, and Redo then brings this again.
  claim applied(self, result.reversed()) == old self and applied(old self, result) == self

  from = @version()
  (@own, @stamp) = (drawn, stamp)
  Swap { from, to: @version() }
}

spec fn applied(before: Sketchbook, swap: Swap) -> Sketchbook {
  var after = before
  after.apply(swap)
  after
}

live book = storage.slot("sketchbook", Sketchbook {})

pub live own = @book.value.own

pub fn last_flown() -> Pattern { @book.value.flying else Shape.rabbit.pattern() }

// Saves the balloon that's flying. Undo and Redo pass the swap that goes with their step.
pub fn save_flying(drawn: Pattern, swap: Swap?) {
  @book.change(it => {
    it.flying = drawn
    if swap is some(wanted) { it.apply(wanted) }
  })
}

// Saves it as Your drawing too, unless it's one that Clear or the menu can always bring back.
pub fn save_as_own(drawn: Pattern) -> Swap? {
  is_own = drawn != Pattern() and Shape.all.all(shape => shape.pattern() != drawn)
  stamp = page.uuid()
  @book.change(it => {
    it.flying = drawn
    if is_own { some(it.adopt(drawn, stamp)) } else { none }
  })
}
