// The hangar as the player sees it: a dialog with a form to keep a balloon, and a card for each.
import icons { Icon }
import widgets/dialog
import ./card { Card }
import ./drawing
import ./hangar
import ./keep_form { KeepForm }
import ./keeper
import ./pattern { Pattern }
import ./typing

// Where the hangar was opened from.
pub type Door = menu | keep_button

var open_door: Door? = none
pub live is_open = @open_door is not none

pub fn open(door: Door) {
  keeper.look_again()
  keep_form.forget_outcome()
  card.hide_link()
  @open_door = door
}

// If the focus went back to the menu's button, the flying keys would open it again.
fn close() {
  if @open_door.take() == some(:menu) { Window.focus("festival") }
}

// Launches a balloon from the menu, a card or a link. If the focus stayed on the menu's button, or
// went back to it, the flying keys would open the menu again.
pub fn fly(drawn: Pattern) {
  drawing.start_from(drawn)
  @open_door = none
  Window.focus("festival")
}

pub view HangarDialog() {
  if @open_door is some(door) {
    <dialog.Dialog
      class="hangar"
      aria-label="Hangar"
      on.close={close()}
      on.keydown={typing.take_key(event)}
    >
      <header>
        <h2>"Hangar"</h2>
        <span class="muted">"{keeper.balloons.size} of {hangar.capacity}"</span>
        <button class="ghost icon end" aria-label="Close" on.click={close()}>
          <Icon name={icons.x}/>
        </button>
      </header>
      <KeepForm autofocus={door == :keep_button}/>
      if keeper.balloons.is_empty() {
        <p class="empty">"Nothing is kept yet. Name the balloon that's flying, and keep it."</p>
      }
      <ul tabindex="-1">
        for balloon in keeper.balloons { <Card balloon={balloon}/> }
      </ul>
    </dialog.Dialog>
  }
  <dialog.ConfirmDialog/>
}
