// A kept balloon's card in the hangar, from which it's flown, renamed, sent or deleted.
import browser
import widgets/dialog
import ./gallery
import ./hangar { Hangar, Kept, Refusal }
import ./keeper
import ./link { Parcel }
import ./names { name_from, name_rule }
import ./session
import ./thumbnail { Thumbnail }

// The kept balloon whose link is showing.
var sending: Text? = none

pub fn hide_link() { @sending = none }

pub view Card(balloon: Kept) {
  // Only Fly touches the balloon that's flying.
  claim never uses session.launch except [gallery.fly]
  claim never uses session.resew except [gallery.fly]
  claim never uses session.mirror

  // This is none unless it's being renamed.
  var new_name: Text? = none
  var remark = ""

  // Returns whether the change was made.
  fn change(make_change: fn(edit Hangar) fails Refusal) -> Bool {
    @remark = ""
    keeper.change(make_change) catch setback {
      @remark = setback.words()
      return false
    }

    true
  }

  fn rename(typed: Str) {
    name = name_from(typed) else {
      @remark = name_rule
      return
    }

    if change((edit it) => it.rename(balloon, name)) { stop_renaming() }
  }

  fn stop_renaming() {
    (@new_name, @remark) = (none, "")
    Window.focus("rename-{balloon.id}")
  }

  live address =
    "{window.origin}/#{link.write(Parcel { name: balloon.name, drawn: balloon.drawn })}"

  action send() {
    restart if running

    (@sending, @remark) = (balloon.id, "")
    @remark = if await Clipboard.write(@address) {
      "The link is copied."
    } else {
      "This browser wouldn't copy the link, so copy it from here."
    }
  }

  action delete(seen: Kept) {
    skip if running

    agrees = await dialog.confirm(
      "Delete “{seen.name}”?",
      detail: "Its drawing and its best flight will be lost.",
      accept: "Delete",
      is_destructive: true,
    )
    if agrees { _ = change((edit it) => it.delete(seen)) }
  }

  <li>
    <Thumbnail drawn={balloon.drawn} aria-label="Picture of {balloon.name}"/>
    <div>
      <h3>{balloon.name}</h3>
      <small class="muted">"Best flight: {balloon.best.with_noun("hover", "hovers")}"</small>
      <div class="row">
        <button class="small" aria-label="Fly {balloon.name}" on.click={gallery.fly(balloon.drawn)}>
          "Fly"
        </button>
        <button
          id="rename-{balloon.id}"
          class="small ghost"
          aria-label="Rename {balloon.name}"
          on.click={(@new_name, @remark) = (balloon.name, "")}
        >
          "Rename"
        </button>
        <button class="small ghost" aria-label="Send {balloon.name}" on.click={send()}>
          "Send"
        </button>
        <button class="small ghost" aria-label="Delete {balloon.name}" on.click={delete(balloon)}>
          "Delete"
        </button>
      </div>
    </div>
    if @new_name is some(typed) {
      <form class="naming" on.submit={rename(typed)} on.keydown.escape.prevent={stop_renaming()}>
        <input
          aria-label="New name"
          autocomplete="off"
          autofocus
          value={typed}
          on.input={@new_name = value}
        />
        <button>"Save"</button>
        <button type="button" class="ghost" aria-label="Cancel renaming" on.click={stop_renaming()}>
          "Cancel"
        </button>
      </form>
    }
    if @sending == balloon.id {
      <input readonly aria-label="Link" value={@address} autofocus on.mount={element.select()}/>
    }
    <p role="status">{@remark}</p>
  </li>
}
