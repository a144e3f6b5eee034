// The creak and the thump, which are made on the spot with Web Audio.
import browser
import icons { Icon }
import storage

live is_on = storage.slot("sound", true)

// A browser allows sound only after a click or a key press, so this is made for the first one.
var audio: AudioContext? = none

pub view SoundSwitch() {
  <button
    class="ghost icon"
    aria-label="Sound"
    aria-pressed={@is_on.value}
    on.click={@is_on.set(not @is_on.value)}
  >
    <Icon name={if @is_on.value { icons.volume_2 } else { icons.volume_x }}/>
  </button>
}

// Wood that sticks and slips is a slow buzz, heard through the ring of a hollow frame.
pub fn creak() {
  play(pitch: 38.0, last_pitch: 130.0, ring: 950.0, seconds: 0.6)
}

pub fn thump() {
  play(pitch: 90.0, last_pitch: 30.0, ring: 110.0, seconds: 0.3)
}

fn play(pitch: F64, last_pitch: F64, ring: F64, seconds: F64) {
  if not @is_on.value { return }
  if @audio is none and window.supports("AudioContext") { @audio = AudioContext() }
  context = @audio else return
  (now, end) = (context.current_time, context.current_time + seconds)
  buzz = OscillatorNode(context, type: :sawtooth)
  buzz.frequency.set_value_at_time(pitch, now)
  buzz.frequency.exponential_ramp_to_value_at_time(last_pitch, end)
  hollow = BiquadFilterNode(context, type: :bandpass, frequency: ring, q: 5.0)
  volume = GainNode(context)
  volume.gain.set_value_at_time(0.7, now)
  volume.gain.linear_ramp_to_value_at_time(0.0, end)
  buzz.connect(hollow)
  hollow.connect(volume)
  volume.connect(context.destination)
  buzz.start(now)
  buzz.stop(end)
}
