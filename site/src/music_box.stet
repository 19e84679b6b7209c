// Each newcomer that's found plays the next phrase of Brahms’s lullaby.
import browser
import ./games { Game }

// A pitch as MIDI numbers it, and a length in beats.
pub type Note = (Int, Int)

// Tests put a silent speaker in the music box's place.
pub port Speaker {
  play(phrase: [Note])
}

const seconds_a_beat = 0.15
const ring_seconds = 1.3

const lullaby: List<List<Note>> = [
  [(76, 1), (76, 1), (79, 2)],
  [(76, 1), (76, 2), (79, 2)],
  [(76, 1), (79, 1), (84, 2), (83, 3), (81, 1), (81, 2), (79, 2)],
  [(74, 1), (76, 1), (77, 2), (74, 2)],
  [(74, 1), (76, 1), (77, 2)],
  [(74, 1), (77, 1), (83, 1), (81, 1), (79, 2), (83, 2), (84, 2)],
]

const sigh: List<Note> = [(63, 2), (60, 2)]

// Plays the answer to the latest guess.
pub fn answer(game: Game) {
  guess = game.guesses.last() else return
  Speaker.play(if guess.is_wrong() { sigh } else { lullaby[(game.found() - 1) % lullaby.size] })
}

// A browser allows sound only after a click or a key press, so this is made for the first note.
var audio: AudioContext? = none

pub data MusicBox {}

pub MusicBox is Speaker {
  fn play(self, phrase: [Note]) {
    if music_box.audio is none and window.supports("AudioContext") {
      music_box.audio = AudioContext()
    }

    context = music_box.audio else return
    var time = context.current_time
    for (pitch, beats) in phrase {
      frequency = 440.0 * 2.0.pow(F64(pitch - 69) / 12.0)
      pluck(context, frequency, time, 0.11)
      pluck(context, frequency * 4.0, time, 0.012)
      time += F64(beats) * seconds_a_beat
    }
  }
}

fn pluck(context: AudioContext, frequency: F64, time: F64, loudness: F64) {
  tone = OscillatorNode(context, frequency: frequency)
  volume = GainNode(context)
  volume.gain.set_value_at_time(loudness, time)
  volume.gain.exponential_ramp_to_value_at_time(0.0002, time + ring_seconds)
  tone.connect(volume)
  volume.connect(context.destination)
  tone.start(time)
  tone.stop(time + ring_seconds)
}
