// Counts the hovers that the player scores in one flight, with one shape of balloon.
import ./contest { Contest }

// `is_spoiled` is whether the hover that's under way began before the count did.
pub type Streak { pub readonly hovers: Size = 0, pub readonly is_spoiled: Bool = false }

// A count that begins at this point of the game.
pub fn Streak.new(game: Contest) -> Streak {
  claim result.hovers == 0 and result.is_spoiled == (game.held > 0)

  Streak { is_spoiled: game.held > 0 }
}

// Follows one step of the game.
pub fn Streak.step(edit self, before: Contest, after: Contest, is_on_raft: Bool) {
  if after.score > before.score and not @is_spoiled { @hovers += 1 }
  if after.held == 0 { @is_spoiled = false }
  if is_on_raft { self = Streak(after) }
}
