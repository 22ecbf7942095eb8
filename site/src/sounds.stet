// The game's few sounds, which are all made on the spot.
import browser
import random
import storage

live setting = storage.slot("courtyard-sound", true)
pub live is_on = @setting.value

// The hiss of the bristles plays all the time, and is turned up while they move on the stone.
data Speaker { context: AudioContext, noise: AudioBuffer, hiss: GainNode, pitch: BiquadFilterNode }

var speaker: Speaker? = none

pub fn toggle() {
  save_setting(not @is_on)
  wake()
}

// The page's claim about storage lets off all that this does, so it does nothing else.
fn save_setting(is_on: Bool) { @setting.set(is_on) }

// A browser allows sound only after a click or a key press, so those call this. If it still
// refuses, the game goes on in silence.
pub action wake() {
  overlap if running

  if not @is_on or not window.supports("AudioContext") { return }
  if window.supports("UserActivation") and not navigator.user_activation.has_been_active { return }
  if @speaker is none { @speaker = new_speaker() }
  if @speaker is some(output) {
    await output.context.resume() catch _ {}
  }
}

fn new_speaker() -> Speaker {
  context = AudioContext()
  noise = white_noise(context)
  source = AudioBufferSourceNode(context, buffer: noise, loop_value: true)
  pitch = BiquadFilterNode(context, type: :bandpass, q: 0.8)
  hiss = GainNode(context, gain: 0)
  source.connect(pitch)
  pitch.connect(hiss)
  hiss.connect(context.destination)
  source.start()
  Speaker { context, noise, hiss, pitch }
}

fn white_noise(context: AudioContext) -> AudioBuffer {
  var rng = random.new(4)
  samples = List.filled_by(60_000, _ => F32(rng.float() * 2.0 - 1.0))
  buffer = AudioBuffer(length: samples.size, sample_rate: context.sample_rate)
  buffer.copy_to_channel(Float32Array(samples), 0)
  buffer
}

// Each sound gets the speaker from here, as its callers in game.stet claim.
fn audible() -> Speaker? {
  claim result is none or @is_on

  if @is_on { @speaker } else { none }
}

// Both numbers run from 0 to 1. The sound dies away unless this is called again, so it stops by
// itself when the game is paused or its tab is hidden.
pub fn sweep(speed: F64, fullness: F64) {
  output = audible() else return
  now = output.context.current_time
  output.pitch.frequency.set_target_at_time(2800.0 - 2000.0 * fullness + 700.0 * speed, now, 0.05)
  output.hiss.gain.cancel_scheduled_values(now)
  output.hiss.gain.set_target_at_time(0.16 * speed.sqrt(), now, 0.04)
  output.hiss.gain.set_target_at_time(0, now + 0.08, 0.05)
}

pub fn plop() {
  output = audible() else return
  for (delay, frequency) in [(0.0, 240.0), (0.09, 380.0), (0.2, 320.0)] {
    start = output.context.current_time + delay
    bubble = OscillatorNode(output.context)
    bubble.frequency.set_value_at_time(frequency, start)
    bubble.frequency.exponential_ramp_to_value_at_time(frequency * 2.4, start + 0.1)
    strike(output.context, bubble, start, 0.14, 0.14)
  }
}

// The shutter clicks twice, and then a chime rings for each star.
pub fn shutter(stars: Int) {
  output = audible() else return
  now = output.context.current_time
  for delay in [0.0, 0.08] {
    click = AudioBufferSourceNode(output.context, buffer: output.noise)
    strike(output.context, click, now + delay, 0.04, 0.25)
  }

  for star, frequency in [587.33, 783.99, 1174.66][..stars] {
    chime = OscillatorNode(output.context, frequency: frequency)
    strike(output.context, chime, now + 0.4 + 0.2 * F64(star), 1.8, 0.1)
  }
}

fn strike(
  context: AudioContext,
  source: AudioScheduledSourceNode,
  start: F64,
  seconds: F64,
  volume: F64,
) {
  fade = GainNode(context)
  fade.gain.set_value_at_time(volume, start)
  fade.gain.exponential_ramp_to_value_at_time(0.001, start + seconds)
  source.connect(fade)
  fade.connect(context.destination)
  source.start(start)
  source.stop(start + seconds)
}
