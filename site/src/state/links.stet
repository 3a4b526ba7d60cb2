// A piece can come in a link, after the # of the page's address.
import router
import ../rules/piece { piece_from_code }

pub live has_link = not router.fragment().is_empty()

// This is none if there's no link, or if it can't be read.
pub live linked = piece_from_code(router.fragment())

pub fn leave() {
  if @has_link { router.replace("/") }
}
