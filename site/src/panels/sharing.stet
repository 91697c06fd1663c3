// Copying a day's link, and opening one that has been sent.
import browser
import icons { Icon }
import router
import widgets/dialog { Dialog }
import widgets/toasts
import ../game/link
import ../game/my_days { MyDay }
import ../editing
import ./heading { Heading }

// The clipboard is behind a port of the page's own, so that a test can have it refuse.
pub port Copier {
  write(text: Str) within 10s -> copied | refused
}

pub data BrowserCopier {}

pub BrowserCopier is Copier {
  fn write(self, text: Str) -> Copier.write {
    if await Clipboard.write(text) { :copied } else { :refused }
  }
}

task open_links {
  restart on router.fragment()

  fragment = router.fragment()
  if not link.is_link(fragment) { return }

  // It leaves the address, so that a reload doesn't open it again.
  router.replace("/")
  if link.read_link(fragment) is some(sent) {
    editing.receive(sent)
  } else {
    // This stays until it's dismissed, since a link often opens in a tab that's out of sight.
    toasts.show("This link doesn't hold a day that can be won.", kind: :error, duration: 0s)
  }
}

pub view CopyLink(day: MyDay, ...button) {
  // The link, if the browser wouldn't copy it.
  var uncopied: Text? = none

  action copy_link() {
    skip if running

    shared = day.challenge() else return
    address = "{window.origin}{window.location.pathname}#{link.write(shared)}"
    if (await Copier.write(address)) is :copied {
      toasts.show("Link copied. Send it to a friend!", kind: :success)
    } else {
      @uncopied = address
    }
  }

  <button disabled={day.win is none} on.click={copy_link()} ...>
    <Icon name={icons.link}/>"Copy link"
  </button>
  if @uncopied is some(address) {
    <Dialog aria-label="Your link" on.close={@uncopied = none}>
      <Heading title="Your link" on.close={@uncopied = none}/>
      <p>"This browser wouldn't copy the link, so here it is to copy by hand."</p>
      <p class="address">{address}</p>
    </Dialog>
  }
}
