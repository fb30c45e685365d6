// A race's runners leave in waves. Each is planned from the gun, so they all move with it.
import ./clock { StartSeconds }

pub const max_waves = 10

// In characters. It isn't part of WaveName, since a race may have been saved with a longer name.
pub const max_wave_name = 30

// A form shows the message that follows each `where`.
pub type WaveName = Text where not it.is_blank(), "Name the wave."

pub type Minutes = Int where 0 <= it <= 360, "Enter whole minutes, from 0 to 360."

// It leaves `minutes` after the gun. Its `id` stays the same if it's renamed or retimed.
pub data Wave { key id: Int, name: WaveName, minutes: Minutes }

// They're in the order that they leave.
pub type Waves = List<Wave>
  where 1 <= it.size <= max_waves and it[0].minutes == 0 and are_distinct(it)

fn are_distinct(waves: [Wave]) -> Bool {
  claim result == every j in 0..waves.size {
    every i in 0..j {
      waves[i].minutes < waves[j].minutes
        and waves[i].name != waves[j].name
        and waves[i].id != waves[j].id
    }
  }

  for j, later in waves {
    for earlier in waves[..j] {
      if earlier.minutes >= later.minutes or earlier.name == later.name or earlier.id == later.id {
        return false
      }
    }
  }

  true
}

pub fn with_id(waves: [Wave], id: Int) -> Wave? {
  claim (result is none) == every wave in waves { wave.id != id }
  claim if result is some(wave) { wave.id == id and waves.has(wave) }

  waves.first_where(wave => wave.id == id)
}

// When a wave or a runner starts, on the race clock. `is_set` says that this is the wave's real
// start, and not its planned one, or the runner's separate start, and not their wave's.
pub data Start { seconds: StartSeconds, is_set: Bool }
