// Keeps the courtship in the page's address, so that it outlasts a reload and can be sent on.
import browser
import router
import widgets/toasts
import ./framing
import ./link
import ./studio

live current = link.write(studio.courtship, studio.title, studio.framed)

const opening = link.write(studio.opening, "", framing.usual)

// The link that a reload would open. A bare or a broken address stands for the opening study.
var in_address = opening

task read_address {
  restart on router.fragment()

  fragment = if router.fragment().is_empty() { opening } else { router.fragment() }
  if fragment == @in_address { return }
  (courtship, title, framed) = link.read(fragment) else {
    toasts.show("That link doesn't hold a whole courtship.", kind: :warning)
    @in_address = opening
    return
  }

  @in_address = fragment
  studio.open_link(courtship, title, framed)
}

// The router keeps within the browsers' limits on how often an address may change.
task write_address {
  restart on @current, @in_address

  if @current != @in_address { update_address() }
}

fn update_address() {
  @in_address = @current
  router.replace("#{@current}")
}

pub action copy_link() {
  skip if running

  update_address()

  // After a long drag, the browser's own address is a moment behind the router's.
  if await Clipboard.write("{window.location.origin}{router.url}") {
    purpose = if studio.is_print { "shows this print" } else { "plays this courtship" }
    toasts.show("Copied a link that {purpose}.", kind: :success)
  } else {
    toasts.show("This browser wouldn't copy it. The link is in the address bar.", kind: :warning)
  }
}
