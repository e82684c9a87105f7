// The part of a link that follows its #, which holds a balloon and its name.
import codec
import ./chart
import ./names { Name }
import ./pattern { Pattern }

pub data Parcel { name: Name, drawn: Pattern }

// The chart comes last and is always the same size, so a link that's cut short can't be mistaken
// for another.
pub fn write(parcel: Parcel) -> Text {
  // That leaves over a thousand of a link's 4,000 characters for the site's address.
  claim result.size <= 2929

  "{codec.hex(parcel.name)}-{chart.write(parcel.drawn)}"
}

pub fn read(fragment: Str) -> Parcel? {
  (digits, some(symbols)) = fragment.cut('-') else return none
  bytes = try codec.from_hex(digits)
  Parcel { name: try Name.of(try bytes.utf8()), drawn: try chart.read(symbols) }
}

pub proof fn reads_back(parcel: Parcel) {
  claim read(write(parcel)) == parcel

  chart.reads_back(parcel.drawn)
}

pub proof fn is_refused_if_cut_short(parcel: Parcel, part: Str) {
  require write(parcel).starts_with(part) and part.size < write(parcel).size
  claim read(part) is none
}
