// The parts of the page's address that say what to open: an order, and a link to one frame.
import browser
import router
import /site/src/game/evening { Order }
import /site/src/game/link { Link }

pub fn order() -> Order? { Order.of(try router.query("order")?.to_int()) }

pub fn link() -> Link? {
  Link.from_query(try window.location.search.strip_prefix("?"))
}

// This is true of a damaged link too, for which `link` is none.
pub fn has_link() -> Bool { router.query("practice") is not none }

pub fn drop_link() {
  if order() is some(number) { router.replace("?order={number}") } else { router.replace("?") }
}

pub fn drop_order() {
  if router.query("order") is not none { router.replace("?") }
}
