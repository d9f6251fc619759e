// Keeps the courtship in the page's address, so that it outlasts a reload and can be sent on.
import browser
import router
import widgets/toasts
import ./link
import ./playback
import ./studio

live current = link.write(studio.courtship, studio.title)

// The link that the address stands for. A bare address stands for the opening study.
var in_address = link.write(studio.courtship, studio.title)

task read_address {
  restart on router.fragment()

  fragment = router.fragment()
  if fragment.is_empty() or fragment == @in_address { return }
  (courtship, title) = link.read(fragment) else {
    toasts.show("That link doesn't hold a whole courtship.", kind: :warning)
    return
  }

  @in_address = fragment
  studio.open_link(courtship, title)
}

// Browsers limit how often an address may change, so this waits for a drag to settle.
task write_address {
  restart on @current

  await sleep(300ms)
  if @current != @in_address { update_address() }
}

fn update_address() {
  @in_address = @current
  router.replace("#{@current}")
}

pub action copy_link() {
  skip if running

  update_address()
  if await Clipboard.write(window.location.href) {
    toasts.show("Copied a link that plays this courtship.", kind: :success)
  } else {
    toasts.show("This browser wouldn't copy it. The link is in the address bar.", kind: :warning)
  }
}
