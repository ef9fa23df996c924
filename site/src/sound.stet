// The sound of the sea, all made in the browser: surf, knocks, cracks and a few chimes.
import browser
import random
import storage
import ./rules/sea { Event }

// `surf` sets the loudness of the noise that plays all the time. Every sound leaves by `output`, so
// muting that stops those that have begun or are yet to come.
data Band { context: AudioContext, noise: AudioBuffer, surf: GainNode, output: GainNode }

pub live is_muted = storage.slot("muted", false)
live master_volume = if @is_muted.value { 0.0 } else { 1.0 }
var band: Band? = none
var last_knock = 0.0

pub fn toggle() { @is_muted.set(not @is_muted.value) }

task follow_mute {
  restart on @master_volume

  players = @band else return
  players.output.gain.set_target_at_time(@master_volume, players.context.current_time, 0.01)
}

// A browser only allows sound after a click or a key press, so call this from one.
pub fn wake() {
  if @band is not none or not window.supports("AudioContext") { return }
  context = AudioContext()
  (noise, surf) = (white_noise(context), GainNode(context, gain: 0.0))
  output = GainNode(context, gain: @master_volume)
  source = AudioBufferSourceNode(context, buffer: noise, loop_value: true)
  muffler = BiquadFilterNode(context, type: :lowpass, frequency: 420.0)
  source.connect(muffler)
  muffler.connect(surf)
  surf.connect(output)
  output.connect(context.destination)
  source.start()
  @band = Band { context, noise, surf, output }
}

fn white_noise(context: AudioContext) -> AudioBuffer {
  var rng = random.new(1)
  samples = List.filled_by(88_200, _ => F32(2.0 * rng.float() - 1.0))
  noise = context.create_buffer(1, samples.size, 44_100)
  noise.copy_to_channel(samples, 0)
  noise
}

// `loudness` runs from 0 to 1. The surf fades by itself if this stops being called, as it does in a
// hidden tab.
pub fn play_surf(loudness: F64) {
  players = @band else return
  (volume, now) = (players.surf.gain, players.context.current_time)
  volume.cancel_scheduled_values(now)
  volume.set_target_at_time(0.3 * loudness, now, 0.1)
  volume.set_target_at_time(0.0, now + 0.4, 0.1)
}

pub fn play(event: Event) {
  players = @band else return
  now = players.context.current_time
  match event {
    // A busy pack has dozens of knocks a second, and a few are enough.
    :knock(_) if now - @last_knock < 0.09 => {}
    :knock(spot) => {
      @last_knock = now
      players.burst(pitch: 700.0 + (37.0 * spot.x).floor_mod(1500.0), volume: 0.2, seconds: 0.06)
    }
    :snap(_, _) => {
      players.burst(pitch: 2400.0, volume: 0.7, seconds: 0.12)
      players.burst(pitch: 170.0, volume: 1.6, seconds: 0.5)
    }
    :join(spot) =>
      players.chime(step: 7 + spot.x.to_int_clamped().floor_mod(4), volume: 0.02, delay: 0.0)
  }
}

// A rising run with one note for each seal that has a place.
pub fn play_arrival(resting: Int) {
  players = @band else return
  for turn in 0..resting {
    players.chime(step: turn, volume: 0.09, delay: 1.2 + 0.22 * F64(turn))
  }
}

fn Band.burst(self, pitch: F64, volume: F64, seconds: F64) {
  source = AudioBufferSourceNode(@context, buffer: @noise)
  filter = BiquadFilterNode(@context, type: :bandpass, frequency: pitch, q: 3.0)
  now = @context.current_time
  source.connect(filter)
  filter.connect(@fader(volume, now, seconds))
  source.start(now, now.floor_mod(1.0), seconds)
}

// `step` counts up a pentatonic scale, on which any notes sound well together.
fn Band.chime(self, step: Int, volume: F64, delay: F64) {
  semitones = 12 * (step / 5) + [0, 2, 4, 7, 9][step % 5]
  tone = OscillatorNode(@context, frequency: 392.0 * (F64(semitones) / 12.0).exp2(), type: :sine)
  start = @context.current_time + delay
  tone.connect(@fader(volume, start, 1.1))
  tone.start(start)
  tone.stop(start + 1.1)
}

fn Band.fader(self, volume: F64, start: F64, seconds: F64) -> GainNode {
  fader = GainNode(@context)
  fader.gain.set_value_at_time(volume, start)
  fader.gain.exponential_ramp_to_value_at_time(0.0005, start + seconds)
  fader.connect(@output)
  fader
}
