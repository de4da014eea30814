// A menu of the snowflakes that this person has made.
import icons { Icon }
import widgets/menus { Menu, MenuItem }
import ../state/workshop
import ./thumbnail { Thumbnail }

pub view Yours() {
  <Menu class="ghost" disabled={workshop.own_designs.is_empty()}>
    view label() {
      <Icon name={icons.folder_open}/>"Yours"
    }
    for at, design in workshop.own_designs.reversed() key at {
      <MenuItem on.click={workshop.load(design)}>
        <Thumbnail shown={design}/>
        <span class="summary">
          <span>{design.melody.map(it => design.scale.note_name(it)).join(" ")}</span>
          <small>{design.ornaments.map(it => it.title()).join(", ")}</small>
        </span>
      </MenuItem>
    }
  </Menu>
}
