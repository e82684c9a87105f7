// Opens a link, and offers to keep the balloon that it brought.
import icons { Icon }
import router
import widgets/toasts
import ./gallery
import ./keep_form { KeepForm }
import ./link { Parcel }
import ./pattern { Pattern }
import ./session
import ./typing

// The balloon that a link brought, until it's kept or turned down.
var sent: Parcel? = none

pub fn note_kept(drawn: Pattern) {
  if @sent?.drawn == drawn { @sent = none }
}

task open_link {
  restart on router.fragment()

  fragment = router.fragment()
  if fragment.is_empty() { return }
  if link.read(fragment) is some(parcel) {
    gallery.fly(parcel.drawn)
    keep_form.suggest(parcel.name)
    @sent = parcel
  } else {
    toasts.show(
      "This page couldn't read the link, which may have been cut short.",
      kind: :error,
      duration: 0s,
    )
  }

  // Or else a reload would launch it again, in place of what's flying by then.
  router.replace("/")
}

// Keep takes the present drawing, so it's only offered while that's the one that was sent.
pub view Offer() {
  live is_showing = not gallery.is_open and @sent?.drawn == session.current_pattern()

  if @is_showing and @sent is some(parcel) {
    <section class="offer" aria-label="Sent balloon" on.keydown={typing.take_key(event)}>
      <p role="status">"You've been sent “{parcel.name}”."</p>
      <button class="ghost icon small" aria-label="Don't keep it" on.click={@sent = none}>
        <Icon name={icons.x}/>
      </button>
      <KeepForm autofocus={false}/>
    </section>
  }
}
