// The station's noises, which are made of plain tones.
import browser
import ../game/sounds { Sound, sounds_at }
import ../rules/level { Level }
import ../rules/replay { Replay }
import ../saving

// A browser allows sound only after a click or a key press, so this is made for the first noise.
var audio: AudioContext? = none

// It draws nothing, and is silent when the clock jumps or runs backward.
pub view Soundtrack(level: Level, replay: Replay, second: Int) {
  var previous = second

  task follow_clock {
    restart on second

    if saving.is_sound_on and second == @previous + 1 {
      for sound in sounds_at(level, replay, second) { play(sound) }
    }

    @previous = second
  }
}

fn play(sound: Sound) {
  match sound {
    :stamp => tone(190.0, 0.13, volume: 0.45, bend: 0.25)
    :flag => tone(233.0, 0.35, volume: 0.2, bend: 0.7)
    :boarding => for i, pitch in [784.0, 1046.5] { tone(pitch, 0.35, delay: F64(i) * 0.09) }
    :whistle => for pitch in [523.3, 622.3, 784.0] { tone(pitch, 1.2, volume: 0.05, bend: 0.96) }
  }
}

// `bend` is what the pitch has been multiplied by when the tone ends.
fn tone(pitch: F64, length: F64, volume: F64 = 0.1, bend: F64 = 1.0, delay: F64 = 0.0) {
  if @audio is none and window.supports("AudioContext") { @audio = AudioContext() }
  context = @audio else return
  start = context.current_time + delay
  wave = OscillatorNode(context, type: :triangle)
  wave.frequency.set_value_at_time(pitch, start)
  wave.frequency.exponential_ramp_to_value_at_time(pitch * bend, start + length)
  fader = GainNode(context)
  fader.gain.set_value_at_time(volume, start)
  fader.gain.exponential_ramp_to_value_at_time(0.001, start + length)
  wave.connect(fader)
  fader.connect(context.destination)
  wave.start(start)
  wave.stop(start + length)
}
