// The form that keeps the present drawing under a name, which the hangar and the offer both show.
import page
import widgets/dialog
import widgets/toasts
import ./gallery
import ./hangar { Kept }
import ./keeper
import ./names { Name, name_from, name_rule }
import ./offer
import ./pattern { Pattern }
import ./session

var typed_name = ""

// What came of the latest Keep.
var outcome = ""

pub fn suggest(name: Name) { (@typed_name, @outcome) = (name, "") }
pub fn forget_outcome() { @outcome = "" }

action keep() {
  skip if running

  claim never uses session.launch
  claim never uses session.resew
  claim never uses session.mirror

  name = name_from(@typed_name) else {
    @outcome = name_rule
    return
  }

  drawn = session.current_pattern()
  var doomed: Kept? = none
  @outcome = ""
  while try_to_keep(name, drawn, doomed) is some(holder) {
    agrees = await dialog.confirm(
      "Replace “{holder.name}”?",
      detail: "The drawing that's kept under that name will be lost.",
      accept: "Replace",
      is_destructive: true,
    )
    if not agrees { return }
    doomed = holder
  }
}

// Returns the balloon that has the name, if the player has yet to agree to replace it.
fn try_to_keep(name: Name, drawn: Pattern, doomed: Kept?) -> Kept? {
  id = page.uuid()
  keeper.change((edit it) => { _ = it.keep(name, drawn, id, doomed) }) catch setback {
    if setback is :refused(:taken(holder)) { return holder }
    @outcome = setback.words()
    return none
  }

  @outcome = "Kept as “{name}”."
  @typed_name = ""
  offer.note_kept(drawn)
  if not gallery.is_open { toasts.show(@outcome, kind: :success) }
  none
}

pub view KeepForm(autofocus: Bool) {
  <form class="naming" on.submit={keep()}>
    <input
      aria-label="Name"
      placeholder="Name the balloon that's flying"
      autocomplete="off"
      autofocus={autofocus}
      value={edit @typed_name}
    />
    <button class="primary">"Keep"</button>
    <p role="status">{@outcome}</p>
  </form>
}
