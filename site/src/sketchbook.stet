// What the browser keeps of the player's drawing, from one visit to the next.
import json { Json }
import storage
import ./pattern { Pattern }
import ./shapes { Shape }

// `own` is the latest balloon that wasn't ready-made or bare, so browsing the others can't lose it.
data Sketchbook { flying: Pattern? = none, own: Pattern? = none }
Sketchbook is Json

live book = storage.slot("sketchbook", Sketchbook {})

pub live own = @book.value.own

pub fn last_flown() -> Pattern { @book.value.flying else Shape.rabbit.pattern() }

pub fn keep(drawn: Pattern) {
  is_own = drawn != Pattern() and Shape.all.all(shape => shape.pattern() != drawn)
  @book.change(it => {
    it.flying = drawn
    if is_own { it.own = drawn }
  })
}
