// The link to a snowflake that may be in the page's address.
import router
import widgets/toasts
import ../music/link
import ./workshop

task open_link {
  restart on router.fragment()

  if router.fragment().is_empty() { return }
  shared = link.decode(router.fragment()) else {
    toasts.show("The snowflake in that link couldn't be read. Was it cut short?", kind: :error)
    return
  }

  workshop.look_at(shared)
}

// After an edit or a pick, the link's snowflake mustn't come back at a reload.
pub fn drop_link() {
  if router.fragment().is_empty() { return }

  // The page may be in any folder. A path that begins with two slashes can't be named in a link.
  router.replace(Href.on_this_site(router.url.cut('#').0) else "#")
}
