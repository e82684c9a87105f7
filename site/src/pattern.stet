// A balloon as the player draws it: what each cell is made of, and its color.
import colors { Color }
import json { Json }
import shading { Vec2, mix, saturate, vec2 }
import ./grid { Cell, cell_count, center_of, column_of, is_on_left, row_of, twin_of }

// Cloth and vents are hollow, and a wall is solid.
pub type Part = empty | cloth | wall | vent

pub table Dye | label: Str | hex: u32 {
  gold        | "Gold"     | 0xffc233
  orange      | "Orange"   | 0xff7a1f
  red         | "Red"      | 0xf0303a
  pink        | "Pink"     | 0xff86b4
  violet      | "Violet"   | 0xa35cff
  blue        | "Blue"     | 0x38a0ff
  green       | "Green"    | 0x3fdc8f
  cream       | "Cream"    | 0xffe9c0
  ink         | "Ink"      | 0x2c2038
}

// The dye as the page's markup takes it. The shaders use `hex`.
pub fn Dye.color(self) -> Color {
  colors.rgb(u8(@hex >> 16), u8((@hex >> 8) & 255), u8(@hex & 255))
}

pub data Patch { part: Part = :empty, dye: Dye = :gold }

// The collar is the sleeve round the flame, and its lowest row is the mouth.
pub const mouth_row = 45
pub const mouth = vec2(28, 46)
pub const mouth_half_width = 3

pub fn is_collar(cell: Cell) -> Bool {
  25 <= column_of(cell) <= 30 and 39 <= row_of(cell) <= mouth_row
}

pub fn is_mouth(cell: Cell) -> Bool { is_collar(cell) and row_of(cell) == mouth_row }

// The claims about openings go by this, so it has to be just the six cells over the burner.
claim every cell: Cell {
  is_mouth(cell) == (grid.cell_at(25, 45) <= cell <= grid.cell_at(30, 45))
}

// So the paper's halves meet in the middle of the collar.
claim every cell: Cell { is_collar(twin_of(cell)) == is_collar(cell) }

pub fn is_margin(cell: Cell) -> Bool {
  not (2 <= column_of(cell) < grid.columns - 2 and 2 <= row_of(cell) <= mouth_row)
}

// However it's drawn on, a balloon keeps its collar, and nothing blocks its mouth from below.
pub type Pattern { pub readonly patches: List<Patch> } where patches.size == cell_count
  claim every cell in 0..cell_count {
    if is_collar(cell) { @patches[cell].part == :cloth }
  }
  claim every cell in 0..cell_count {
    if is_margin(cell) { @patches[cell].part == :empty }
  }

pub Part is Json
pub Dye is Json
pub Patch is Json
pub Pattern is Json

// A bare collar.
pub fn Pattern.new() -> Pattern {
  Pattern {
    patches: List.filled_by(cell_count, cell => Patch {
      part: if is_collar(cell) { :cloth } else { :empty },
    }),
  }
}

// It's none unless these are a whole paper's patches, with a clear collar and a bare margin.
pub fn Pattern.from_patches(take patches: List<Patch>) -> Pattern? {
  claim if result is some(drawn) { drawn.patches == patches }
  claim every drawn: Pattern { drawn.patches != patches or result is not none }

  if patches.size != cell_count { return none }
  for cell in 0..cell_count {
    if is_collar(cell) and patches[cell].part != :cloth { return none }
    if is_margin(cell) and patches[cell].part != :empty { return none }
  }

  Pattern { patches }
}

pub fn Pattern.part(self, cell: Cell) -> Part { @patches[cell].part }
pub fn Pattern.is_hollow(self, cell: Cell) -> Bool { @part(cell) is :cloth | :vent }
pub fn Pattern.hollows(self) -> List<Bool> { @patches.map(patch => patch.part is :cloth | :vent) }
pub fn Pattern.fabric(self) -> List<Bool> { @patches.map(patch => patch.part != :empty) }

// Two such drawings fly alike, so going from one to the other starts no count again. It's true of
// two that don't differ at all.
pub fn Pattern.differs_only_in_dye(self, other: Pattern) -> Bool {
  claim result == has_same_parts(self, other)

  for cell in 0..cell_count {
    if @part(cell) != other.part(cell) { return false }
  }

  true
}

// They have the same cloth, walls, vents and holes, loose scraps included.
pub spec fn has_same_parts(a: Pattern, b: Pattern) -> Bool {
  every cell: Cell { a.part(cell) == b.part(cell) }
}

// The collar takes only the dye, and the margin takes nothing.
pub fn Pattern.set(edit self, cell: Cell, patch: Patch) {
  if is_margin(cell) { return }
  @patches[cell] = if is_collar(cell) { Patch { ..patch, part: :cloth } } else { patch }
}

// Makes the right half the mirror image of the left.
pub fn Pattern.mirror(edit self) {
  claim is_mirrored(old self, self)

  if @halves_match() { return }
  for cell in 0..cell_count {
    if is_on_left(cell) { @set(twin_of(cell), @patches[cell]) }
  }
}

// A hole keeps the dye of the cloth that was cut from it, but that never shows, so it doesn't
// count.
fn Pattern.halves_match(self) -> Bool {
  claim result == is_symmetric(self)

  for cell, patch in @patches {
    twin = @patches[twin_of(cell)]
    if patch.part != twin.part or (patch.part != :empty and patch.dye != twin.dye) { return false }
  }

  true
}

// The halves match and the left is as it was. If they matched before, so is the right.
pub spec fn is_mirrored(before: Pattern, after: Pattern) -> Bool {
  keeps_left = every cell: Cell {
    if column_of(cell) < 28 { after.patches[cell] == before.patches[cell] }
  }

  is_symmetric(after) and keeps_left and (if is_symmetric(before) { after == before })
}

pub spec fn is_symmetric(drawn: Pattern) -> Bool {
  every cell: Cell {
    drawn.part(cell) == drawn.part(twin_of(cell))
      and (drawn.part(cell) == :empty or drawn.patches[cell] == drawn.patches[twin_of(cell)])
  }
}

pub type Brush = cloth(Dye) | dye(Dye) | wall | vent | cut

// Walls, vents and dye need fabric to go on.
fn Brush.applied_to(self, patch: Patch) -> Patch {
  if self is :cloth(dye) { return Patch { part: :cloth, dye } }
  if patch.part == :empty { return patch }
  match self {
    :dye(dye) => Patch { ..patch, dye }
    :wall => Patch { ..patch, part: :wall }
    :vent => Patch { ..patch, part: :vent }
    else => Patch { ..patch, part: :empty }
  }
}

// A line with round ends, which may taper.
pub data Stroke { from: Vec2, to: Vec2, radius: F32, end_radius: F32 }

fn Stroke.covers(self, point: Vec2) -> Bool {
  span = @to - @from
  along = saturate((point - @from).dot(span) / max(span.length_squared(), 0.0001))
  (point - @from - span * along).length() <= mix(@radius, @end_radius, along)
}

pub fn Pattern.paint(edit self, brush: Brush, stroke: Stroke) {
  @paint_where(brush, point => stroke.covers(point))
}

pub fn Pattern.paint_where(edit self, brush: Brush, covers: fn(Vec2) -> Bool) {
  for cell in 0..cell_count {
    if covers(center_of(cell)) { @set(cell, brush.applied_to(@patches[cell])) }
  }
}
