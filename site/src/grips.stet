// What each key and each pointer is holding, and what that adds up to.
import ./controls { Controls }

pub type Holder = key(code: Text) | pointer(id: Int)
pub type Place = keyboard | button | sky
pub data Grip { place: Place, pulls: Controls }

// The latest to take hold is last.
pub type Grips { held: Map<Holder, Grip> = Map() }

pub fn Grips.new() -> Grips { Grips {} }

pub fn Grips.hold(edit self, holder: Holder, grip: Grip) {
  claim identical(@held.get(holder), some(grip))
  claim every other: Holder {
    other == holder or identical(@held.get(other), old @held.get(other))
  }

  @held[holder] = grip
}

pub fn Grips.let_go(edit self, holder: Holder) {
  claim not @held.has(holder)
  claim every other: Holder {
    other == holder or identical(@held.get(other), old @held.get(other))
  }

  @held.retain((other, _) => other != holder)
}

pub fn Grips.let_go_of_buttons(edit self) {
  claim every holder, grip in old @held {
    identical(@held.get(holder), if grip.place == :button { none } else { some(grip) })
  }

  claim every holder, _ in @held { (old @held).has(holder) }

  @held.retain((_, grip) => grip.place != :button)
}

pub fn Grips.let_go_of_keys(edit self) {
  claim every code: Text { not @held.has(:key(code)) }
  claim every id: Int {
    identical(@held.get(:pointer(id)), old @held.get(:pointer(id)))
  }

  @held.retain((holder, _) => holder is :pointer(_))
}

pub fn Grips.has(self, holder: Holder) -> Bool { @held.has(holder) }
pub fn Grips.is_on_sky(self, holder: Holder) -> Bool { @held.get(holder)?.place == some(:sky) }

// The flame leans toward the latest pointer on the sky, or else by the latest arrow key.
pub fn Grips.sum(self) -> Controls {
  claim result.is_burning == (any _, grip in @held { grip.pulls.is_burning })
  claim result.pulls_left == (any _, grip in @held { grip.pulls.pulls_left })
  claim result.pulls_right == (any _, grip in @held { grip.pulls.pulls_right })

  grips = @held.values()
  leader = grips.last_where(grip => grip.place == :sky)
    else grips.last_where(grip => grip.pulls.lean != 0.0)
  Controls {
    is_burning: @held.any((_, grip) => grip.pulls.is_burning),
    lean: leader?.pulls.lean else 0.0,
    pulls_left: @held.any((_, grip) => grip.pulls.pulls_left),
    pulls_right: @held.any((_, grip) => grip.pulls.pulls_right),
  }
}
