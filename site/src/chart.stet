// A drawing written out like a knitting chart, with a digit or a letter for each patch. That's how
// links and the hangar hold it, so the symbols can't change, and nor can the order of Part or Dye.
import ./grid { cell_count }
import ./pattern { Dye, Part, Patch, Pattern }

pub fn write(drawn: Pattern) -> Text {
  claim is_chart_of(result, drawn)

  var symbols = ""
  for patch in drawn.patches { symbols.push(symbol_of(patch)) }
  symbols
}

// It's none unless the chart is whole, with a clear collar and no cloth off the paper.
pub fn read(symbols: Str) -> Pattern? {
  claim if result is some(drawn) { is_chart_of(symbols, drawn) }
  claim every drawn: Pattern {
    if is_chart_of(symbols, drawn) { result == drawn }
  }

  var patches = List<Patch>()
  for symbol in symbols.bytes { patches.push(try patch_of(symbol)) }
  Pattern.from_patches(patches)
}

pub spec fn is_chart_of(symbols: [u8], drawn: Pattern) -> Bool {
  symbols.size == cell_count
    and every cell in 0..cell_count { patch_of(symbols[cell]) == drawn.patches[cell] }
}

pub proof fn reads_back(drawn: Pattern) { claim read(write(drawn)) == drawn }

// A hole has a dye too, which is that of the cloth that was cut from it.
fn symbol_of(patch: Patch) -> Ascii {
  number = Int(patch.part) * 9 + Int(patch.dye)
  Ascii(if number < 10 { Int('0') + number } else { Int('a') + number - 10 })
}

fn patch_of(symbol: u8) -> Patch? {
  number = try symbol.to_digit(36)
  Patch { part: Part.all[number / 9], dye: Dye.all[number % 9] }
}
