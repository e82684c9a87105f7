// Two rows of lights show the band that the basket's floor should stay in. They turn from blue to
// gold, from the outside in, as the hover is held.
import shading { rgb, sin, vec2 }
import ./contest { Contest }
import ./lights { Light }
import ./pose { deck_meters }

const lights_a_side = 12

pub fn lights_of(game: Contest, time: F32) -> List<Light> {
  List.filled_by(4 * lights_a_side, index => {
    place = F32(index / 4)
    corner = vec2(F32(index % 2), F32(index / 2 % 2)) * 2 - 1
    at = vec2(0, -F32(game.mark_meters()) - deck_meters)
      + corner * vec2(3 + place * 1.1, F32(game.leeway_meters()))
    if F32(game.progress()) > 1 - (place + 0.5) / F32(lights_a_side) {
      Light { at, radius: 0.42, color: rgb(6, 3, 0.6) }
    } else {
      Light { at, radius: 0.3, color: rgb(0.3, 1.6, 2.2) * (1 + sin(time * 3 + place * 0.7) * 0.4) }
    }
  })
}
