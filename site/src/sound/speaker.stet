// Plays cues through Web Audio.
import browser
import storage
import ../drawing { scatter }
import ../rules/frame { Frame }
import ./score { Cue }

// Everything passes through the muffler, which stands for the costume.
type Speaker { context: AudioContext, muffler: BiquadFilterNode, noise: AudioBuffer }

pub type Listener = in_costume | in_seats

var speaker: Speaker? = none

live muting = storage.slot("muted", false)
pub live is_muted = @muting.value

pub fn toggle() {
  @muting.set(not @is_muted)
  wake()
}

// A browser only allows sound to start in answer to a click or a key.
pub fn wake() {
  if @is_muted or @speaker is not none or not window.supports("AudioContext") { return }

  context = AudioContext()
  muffler = BiquadFilterNode(context, type: :lowpass)
  muffler.connect(context.destination)
  noise = context.create_buffer(1, 44_100, 44_100.0)
  noise.copy_to_channel(List.filled_by(44_100, i => F32(scatter(i) * 2.0 - 1.0)), 0)
  @speaker = Speaker { context, muffler, noise }
}

pub fn play(frames: [Frame], listener: Listener) {
  if @is_muted { return }
  output = @speaker else return
  output.muffler.frequency.value = if listener == :in_costume { 1300.0 } else { 9000.0 }
  for moment in frames {
    for cue in score.cues_in(moment) { output.sound(cue) }
  }
}

fn Speaker.sound(self, cue: Cue) {
  match cue {
    :cornet(pitch) => @tone(:square, pitch, 0.035, 0.4)
    :tuba(pitch) => @tone(:triangle, pitch, 0.2, 0.4)
    :bell(pitch) => @tone(:sine, pitch, 0.25, 0.8)
    :coconut(pitch) => @tone(:triangle, pitch, 0.2, 0.07, bend: -6)
    :creak => @tone(:sawtooth, 40, 0.25, 0.3, bend: 14)
    :slide => @tone(:sawtooth, 58, 0.12, 1.1, bend: -9)
    :applause => for clap in 0..36 {
      @hiss(900.0 + scatter(clap) * 1600.0, 0.25, 0.09, delay: scatter(clap + 50) * 1.2)
    }
    :crash => @hiss(300.0, 1.0, 1.2)
    :rip => for thread in 0..14 {
      @hiss(700.0 + F64(thread) * 150.0, 0.7, 0.08, delay: F64(thread) * 0.035)
    }
  }
}

fn Speaker.tone(self, wave: OscillatorType, pitch: Int, volume: F64, seconds: F64, bend: Int = 0) {
  start = @context.current_time
  source = OscillatorNode(@context, type: wave)
  source.frequency.set_value_at_time(hertz(pitch), start)
  source.frequency.exponential_ramp_to_value_at_time(hertz(pitch + bend), start + seconds)
  source.connect(@fade(volume, start, seconds))
  source.start(start)
  source.stop(start + seconds)
}

fn Speaker.hiss(self, frequency: F64, volume: F64, seconds: F64, delay: F64 = 0.0) {
  start = @context.current_time + delay
  source = AudioBufferSourceNode(@context, buffer: @noise)
  color = BiquadFilterNode(@context, type: :bandpass, frequency: frequency)
  source.connect(color)
  color.connect(@fade(volume, start, seconds))
  source.start(start)
  source.stop(start + seconds)
}

fn Speaker.fade(self, volume: F64, start: F64, seconds: F64) -> GainNode {
  level = GainNode(@context)
  level.gain.set_value_at_time(volume, start)
  level.gain.exponential_ramp_to_value_at_time(0.001, start + seconds)
  level.connect(@muffler)
  level
}

fn hertz(pitch: Int) -> F64 { 440.0 * (F64(pitch - 69) / 12.0).exp2() }
