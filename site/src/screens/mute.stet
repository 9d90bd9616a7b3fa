import icons { Icon }
import ../sound/speaker

pub view MuteButton() {
  <button
    class="icon"
    aria-label={if speaker.is_muted { "Turn the sound on" } else { "Turn the sound off" }}
    on.click={speaker.toggle()}
  >
    <Icon name={if speaker.is_muted { icons.volume_x } else { icons.volume_2 }}/>
  </button>
}
