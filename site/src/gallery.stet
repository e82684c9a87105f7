// The hangar as the player sees it: a dialog with a form to keep a balloon, and a card for each.
import browser
import icons { Icon }
import page
import router
import widgets/dialog
import widgets/toasts
import ./drawing
import ./hangar { Hangar, Kept, Refusal }
import ./keeper { Unsaved }
import ./link { Parcel }
import ./names { Name, longest_name, name_from }
import ./pattern { Pattern }
import ./session
import ./thumbnail { Thumbnail }

// Where the hangar was opened from.
pub type Door = menu | keep_button

var open_door: Door? = none
var typed_name = ""

// What came of the latest Keep.
var outcome = ""

// The balloon that a link brought, until it's kept or turned down.
var offer: Parcel? = none

// The kept balloon whose link is showing.
var sending: Text? = none

const name_rule = "A name needs 1 to {longest_name} characters."

pub fn open(door: Door) {
  keeper.look_again()
  (@open_door, @outcome, @sending) = (door, "", none)
}

// If the focus went back to the menu's button, the flying keys would open it again.
fn close() {
  if @open_door.take() == some(:menu) { Window.focus("festival") }
}

// Only the latest key to go down repeats, so it's enough to know whether that went down here.
var has_latest_key = false

fn take_key(event: KeyEvent) {
  @has_latest_key = true
  event.stop_propagation()
}

// Whether a key that has reached the page is really the hangar's. It may have been held since the
// hangar closed, or pressed in it while nothing had the focus.
pub fn owns_key(event: KeyEvent) -> Bool {
  @has_latest_key = @open_door is not none or (@has_latest_key and event.repeat)
  @has_latest_key
}

fn reason_for(refusal: Refusal) -> Text {
  match refusal {
    :full => "The hangar is full, with {hangar.capacity} balloons. Delete one, or replace one by keeping under its name."
    :taken(holder) => "Another balloon is called “{holder.name}”."
    :changed => "Another tab has just changed that balloon, so it was left alone."
  }
}

const unsaved = "This browser wouldn't save that, so the hangar is as it was."

action keep() {
  skip if running

  claim never uses session.launch
  claim never uses session.resew
  claim never uses session.mirror

  name = name_from(@typed_name) else {
    @outcome = name_rule
    return
  }

  drawn = session.current_pattern()
  var doomed: Kept? = none
  @outcome = ""
  while try_to_keep(name, drawn, doomed) is some(holder) {
    agrees = await dialog.confirm(
      "Replace “{holder.name}”?",
      detail: "The drawing that's kept under that name will be lost.",
      accept: "Replace",
      is_destructive: true,
    )
    if not agrees { return }
    doomed = holder
  }
}

// Returns the balloon that has the name, if the player has yet to agree to replace it.
fn try_to_keep(name: Name, drawn: Pattern, doomed: Kept?) -> Kept? {
  id = page.uuid()
  keeper.change((edit it) => { _ = it.keep(name, drawn, id, doomed) }) catch e {
    match e {
      Refusal(:taken(holder)) => return holder
      Refusal(refusal) => @outcome = reason_for(refusal)
      Unsaved(_) => @outcome = unsaved
    }

    return none
  }

  @outcome = "Kept as “{name}”."
  @typed_name = ""
  if @offer?.drawn == drawn { @offer = none }
  if @open_door is none { toasts.show(@outcome, kind: :success) }
  none
}

fn fly(drawn: Pattern) {
  drawing.start_from(drawn)
  @open_door = none
  Window.focus("festival")
}

task open_link {
  restart on router.fragment()

  fragment = router.fragment()
  if fragment.is_empty() { return }
  if link.read(fragment) is some(parcel) {
    fly(parcel.drawn)
    (@offer, @typed_name, @outcome) = (parcel, parcel.name, "")
  } else {
    toasts.show(
      "This page couldn't read the link, which may have been cut short.",
      kind: :error,
      duration: 0s,
    )
  }

  // Or else a reload would launch it again, in place of what's flying by then.
  router.replace("/")
}

// Keep takes the present drawing, so it's only offered while that's the one that was sent.
pub view Offer() {
  live is_showing = @open_door is none and @offer?.drawn == session.current_pattern()

  if @is_showing and @offer is some(parcel) {
    <section class="offer" aria-label="Sent balloon" on.keydown={take_key(event)}>
      <p role="status">"You've been sent “{parcel.name}”."</p>
      <button class="ghost icon small" aria-label="Don't keep it" on.click={@offer = none}>
        <Icon name={icons.x}/>
      </button>
      <KeepForm autofocus={false}/>
    </section>
  }
}

pub view HangarDialog() {
  if @open_door is some(door) {
    <dialog.Dialog
      class="hangar"
      aria-label="Hangar"
      on.close={close()}
      on.keydown={take_key(event)}
    >
      <header>
        <h2>"Hangar"</h2>
        <span class="muted">"{keeper.balloons.size} of {hangar.capacity}"</span>
        <button class="ghost icon end" aria-label="Close" on.click={close()}>
          <Icon name={icons.x}/>
        </button>
      </header>
      <KeepForm autofocus={door == :keep_button}/>
      if keeper.balloons.is_empty() {
        <p class="empty">"Nothing is kept yet. Name the balloon that's flying, and keep it."</p>
      }
      <ul tabindex="-1">
        for balloon in keeper.balloons { <Card balloon={balloon}/> }
      </ul>
    </dialog.Dialog>
  }
  <dialog.ConfirmDialog/>
}

view KeepForm(autofocus: Bool) {
  <form class="naming" on.submit={keep()}>
    <input
      aria-label="Name"
      placeholder="Name the balloon that's flying"
      autocomplete="off"
      autofocus={autofocus}
      value={edit @typed_name}
    />
    <button class="primary">"Keep"</button>
    <p role="status">{@outcome}</p>
  </form>
}

view Card(balloon: Kept) {
  // Only Fly touches the balloon that's flying.
  claim never uses session.launch except [fly]
  claim never uses session.resew except [fly]
  claim never uses session.mirror

  // This is none unless it's being renamed.
  var new_name: Text? = none
  var remark = ""

  // Returns whether the change was made.
  fn change(make_change: fn(edit Hangar) fails Refusal) -> Bool {
    @remark = ""
    keeper.change(make_change) catch e {
      @remark = match e {
        Refusal(refusal) => reason_for(refusal)
        Unsaved(_) => unsaved
      }

      return false
    }

    true
  }

  fn rename(typed: Str) {
    name = name_from(typed) else {
      @remark = name_rule
      return
    }

    if change((edit it) => it.rename(balloon, name)) { stop_renaming() }
  }

  fn stop_renaming() {
    (@new_name, @remark) = (none, "")
    Window.focus("rename-{balloon.id}")
  }

  live address =
    "{window.origin}/#{link.write(Parcel { name: balloon.name, drawn: balloon.drawn })}"

  action send() {
    restart if running

    (@sending, @remark) = (balloon.id, "")
    @remark = if await Clipboard.write(@address) {
      "The link is copied."
    } else {
      "This browser wouldn't copy the link, so copy it from here."
    }
  }

  action delete(seen: Kept) {
    skip if running

    agrees = await dialog.confirm(
      "Delete “{seen.name}”?",
      detail: "Its drawing and its best flight will be lost.",
      accept: "Delete",
      is_destructive: true,
    )
    if agrees { _ = change((edit it) => it.delete(seen)) }
  }

  <li>
    <Thumbnail drawn={balloon.drawn} aria-label="Picture of {balloon.name}"/>
    <div>
      <h3>{balloon.name}</h3>
      <small class="muted">"Best flight: {balloon.best.with_noun("hover", "hovers")}"</small>
      <div class="row">
        <button class="small" aria-label="Fly {balloon.name}" on.click={fly(balloon.drawn)}>
          "Fly"
        </button>
        <button
          id="rename-{balloon.id}"
          class="small ghost"
          aria-label="Rename {balloon.name}"
          on.click={(@new_name, @remark) = (balloon.name, "")}
        >
          "Rename"
        </button>
        <button class="small ghost" aria-label="Send {balloon.name}" on.click={send()}>
          "Send"
        </button>
        <button class="small ghost" aria-label="Delete {balloon.name}" on.click={delete(balloon)}>
          "Delete"
        </button>
      </div>
    </div>
    if @new_name is some(typed) {
      <form class="naming" on.submit={rename(typed)} on.keydown.escape.prevent={stop_renaming()}>
        <input
          aria-label="New name"
          autocomplete="off"
          autofocus
          value={typed}
          on.input={@new_name = value}
        />
        <button>"Save"</button>
        <button type="button" class="ghost" aria-label="Cancel renaming" on.click={stop_renaming()}>
          "Cancel"
        </button>
      </form>
    }
    if @sending == balloon.id {
      <input readonly aria-label="Link" value={@address} autofocus on.mount={element.select()}/>
    }
    <p role="status">{@remark}</p>
  </li>
}
