import icons { Icon }
import ../sound/speaker
import ./tap_button { TapButton }

pub view MuteButton() {
  <TapButton
    class="icon"
    aria-label={if speaker.is_muted { "Turn the sound on" } else { "Turn the sound off" }}
    on.press={speaker.toggle()}
  >
    <Icon name={if speaker.is_muted { icons.volume_x } else { icons.volume_2 }}/>
  </TapButton>
}
