// Where the shopper is. The browser's address is the only copy of this.
import router
import ../rules/address { Address }

pub live here = address.parse(router.url)

// Back undoes the move, and the page doesn't scroll.
pub fn go(to: Address) { router.step(link(to)) }

fn link(to: Address) -> Href {
  Href.on_this_site(to.text()) else panic("an address is always a path on this site")
}
