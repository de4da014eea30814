// A menu of files to take away.
import browser
import icons { Icon }
import worker
import widgets/menus { Menu, MenuItem }
import widgets/toasts
import ../files/midi
import ../files/portrait
import ../files/wav
import ../state/player
import ../state/workshop

pub view Downloads() {
  live is_silent = player.heard.is_empty()

  <Menu class="ghost">
    view label() {
      <Icon name={icons.download}/>
      if save_sound.running { "Recording…" } else { "Save" }
    }
    <MenuItem disabled={@is_silent or save_sound.running} on.click={save_sound()}>
      "Sound (WAV)"
    </MenuItem>
    <MenuItem disabled={@is_silent} on.click={save("snowflake.mid", midi.write(player.score))}>
      "Notes (MIDI)"
    </MenuItem>
    <MenuItem on.click={save("snowflake.svg", portrait.draw(workshop.design))}>
      "Picture (SVG)"
    </MenuItem>
  </Menu>
}

action save_sound() {
  skip if running

  score = player.score
  if await worker.run(() => wav.record(score)) is some(bytes) {
    save("snowflake.wav", bytes)
  } else {
    toasts.show("The recording couldn't be made.", kind: :error)
  }
}

fn save(name: Str, bytes: [u8]) { Files.download(File([bytes], name)) }
