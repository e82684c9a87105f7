// What the browser keeps of the player's drawing, from one visit to the next.
import json { Json }
import storage
import ./pattern { Pattern }
import ./shapes { Shape }

// `own` is the latest balloon that wasn't ready-made, bare or borrowed, so browsing the others
// can't lose it. One from the hangar or a link is borrowed until its first stroke.
data Sketchbook { flying: Pattern? = none, own: Pattern? = none }
Sketchbook is Json

live book = storage.slot("sketchbook", Sketchbook {})

pub live own = @book.value.own

pub fn last_flown() -> Pattern { @book.value.flying else Shape.rabbit.pattern() }

pub fn was_borrowed() -> Bool { @book.value.flying != @book.value.own }

pub fn keep(drawn: Pattern, is_borrowed: Bool) {
  is_own =
    not is_borrowed and drawn != Pattern() and Shape.all.all(shape => shape.pattern() != drawn)
  @book.change(it => {
    it.flying = drawn
    if is_own { it.own = drawn }
  })
}
