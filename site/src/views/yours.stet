// A menu of the snowflakes that this person has made.
import browser
import icons { Icon }
import widgets/dialog
import widgets/menus { Menu, MenuItem }
import widgets/toasts
import ../music/design { Design }
import ../state/keeper
import ../state/workshop
import ./thumbnail { Thumbnail }

const first_screenful = 16

// The snowflake that's being asked about, and where it was on the shelf.
var unwanted: (Design, Int)? = none

pub view Yours() {
  live unreadable = keeper.unreadable_entries
  live is_empty = keeper.own_designs.is_empty() and @unreadable == 0 and not keeper.has_set_aside

  <Menu class="ghost" disabled={@is_empty}>
    view label() {
      <Icon name={icons.folder_open}/>"Yours"
    }
    if @unreadable > 0 {
      <p class="unreadable" role="status">
        "{@unreadable.with_noun("snowflake", "snowflakes")} can't be read by this page, and "
        if @unreadable == 1 { "is still stored." } else { "are still stored." }
      </p>
    }
    if keeper.has_set_aside {
      <p class="unreadable" role="status">
        "An earlier list couldn't be read, and has been set aside."
      </p>
    }
    for at, design in reverse keeper.own_designs key at {
      is_far = keeper.own_designs.size - at > first_screenful
      <div class="entry" class.far={is_far} role="group">
        <MenuItem on.click={workshop.pick(design)}>
          if is_far { <LateThumbnail shown={design}/> } else { <Thumbnail shown={design}/> }
          <span class="summary">
            <span>{tune_of(design)}</span>
            <small>{titles_of(design)}</small>
          </span>
        </MenuItem>
        <MenuItem aria-label="Delete {describe(design)}" on.click={@unwanted = (design, at)}>
          <span class="bin"><Icon name={icons.trash_2}/></span>
        </MenuItem>
      </div>
    }
  </Menu>
}

// Hundreds of thumbnails are slow to work out, so this one waits until it's scrolled into sight.
view LateThumbnail(shown: Design) {
  var was_seen = false

  fn watch(element: HTMLElement) {
    IntersectionObserver(changes => {
      if changes.any(it => it.is_intersecting) { @was_seen = true }
    }).observe(element)
  }

  <span class="late" on.mount={watch(element)}>
    if @was_seen { <Thumbnail shown={shown}/> }
  </span>
}

fn tune_of(design: Design) -> Text {
  design.melody.map(it => design.scale.note_name(it)).join(" ")
}

fn titles_of(design: Design) -> Text { design.ornaments.map(it => it.title()).join(", ") }

fn describe(design: Design) -> Text {
  if design.ornaments.is_empty() { return tune_of(design) }
  "{tune_of(design)} with {titles_of(design)}"
}

// The menu's row goes as it's picked, and Stet may withdraw a question that came from there.
task ask_to_delete {
  restart on @unwanted

  (design, at) = copy @unwanted else return
  is_sure = await dialog.confirm(
    "Delete this snowflake?",
    detail: "{describe(design)} will leave Yours for good.",
    accept: "Delete",
    is_destructive: true,
  )

  // If it's on show it stays there, and its next edit makes a new entry.
  if is_sure and not keeper.delete_own(design, at, workshop.design) {
    toasts.show("This browser wouldn't delete the snowflake.", kind: :error)
  }

  @unwanted = none
}
