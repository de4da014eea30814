// A menu of the snowflakes that this person has made.
import icons { Icon }
import widgets/dialog
import widgets/menus { Menu, MenuItem }
import ../music/design { Design }
import ../state/workshop
import ./thumbnail { Thumbnail }

pub view Yours() {
  <Menu class="ghost" disabled={workshop.own_designs.is_empty()}>
    view label() {
      <Icon name={icons.folder_open}/>"Yours"
    }
    for at, design in reverse workshop.own_designs key at {
      <div class="entry" role="group">
        <MenuItem on.click={workshop.load(design)}>
          <Thumbnail shown={design}/>
          <span class="summary">
            <span>{tune_of(design)}</span>
            <small>{titles_of(design)}</small>
          </span>
        </MenuItem>
        <MenuItem aria-label="Delete {describe(design)}" on.click={ask_to_delete(design, at)}>
          <span class="bin"><Icon name={icons.trash_2}/></span>
        </MenuItem>
      </div>
    }
  </Menu>
}

fn tune_of(design: Design) -> Text {
  design.melody.map(it => design.scale.note_name(it)).join(" ")
}

fn titles_of(design: Design) -> Text { design.ornaments.map(it => it.title()).join(", ") }

fn describe(design: Design) -> Text {
  if design.ornaments.is_empty() { return tune_of(design) }
  "{tune_of(design)} with {titles_of(design)}"
}

action ask_to_delete(design: Design, at: Int) {
  skip if running

  is_sure = await dialog.confirm(
    "Delete this snowflake?",
    detail: "{describe(design)} will leave Yours for good.",
    accept: "Delete",
    is_destructive: true,
  )
  if is_sure { workshop.delete_own(design, at) }
}
