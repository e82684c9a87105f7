import ./grid { Cell, cell_at }
import ./helpers { jumble }
import ./pattern { Patch }
import ./shapes { Shape }

test "any drawing and any name come back from a link, which needs no escapes" (seed: u64) {
  name = each("a", "<b>Zoë & 月?</b>", "a-b #%20", "🎈".repeat(30))
  parcel = Parcel { name: Name(name), drawn: jumble(seed) }
  fragment = write(parcel)
  expect read(fragment) == parcel and fragment.size <= 2929
  expect fragment.bytes.all(byte => byte is '0'..='9' | 'a'..='z' | '-')
}

test "a link that's cut short anywhere, or runs on, is refused" {
  fragment = write(Parcel { name: "Moby", drawn: Shape.whale.pattern() })
  for size in 0..fragment.size { expect read(fragment.first_bytes(size)) is none }
  expect read("{fragment}0") is none
}

// This is written by hand, as links that have already been sent are.
fn bare_collar_with(cell: Cell, symbol: Str) -> Text {
  symbols = List.filled_by(56 * 48, other => {
    if other == cell { symbol } else if pattern.is_collar(other) { "9" } else { "0" }
  })

  symbols.join("")
}

test "each symbol stands for the patch that it always has" {
  (symbol, patch) = each(
    ("1", Patch { part: :empty, dye: :orange }),
    ("8", Patch { part: :empty, dye: :ink }),
    ("b", Patch { part: :cloth, dye: :red }),
    ("c", Patch { part: :cloth, dye: :pink }),
    ("m", Patch { part: :wall, dye: :violet }),
    ("n", Patch { part: :wall, dye: :blue }),
    ("x", Patch { part: :vent, dye: :green }),
    ("y", Patch { part: :vent, dye: :cream }),
  )
  var drawn = Pattern()
  drawn.set(cell_at(5, 9), patch)
  expect read("4d6f6279-{bare_collar_with(cell_at(5, 9), symbol)}")
    == Parcel { name: "Moby", drawn }
}

test "a link with a blocked collar, cloth off the paper or a stray symbol is refused" {
  (column, row, symbol) =
    each((27, 42, "i"), (27, 45, "0"), (25, 39, "r"), (1, 20, "9"), (28, 46, "i"), (5, 9, "_"))
  expect read("4d6f6279-{bare_collar_with(cell_at(column, row), symbol)}") is none
}

test "a link whose name is missing, blank, too long or not text is refused" {
  digits = each("", "20", "2061", "61".repeat(31), "ff", "6", "zz")
  expect read("{digits}-{bare_collar_with(0, "0")}") is none
}
