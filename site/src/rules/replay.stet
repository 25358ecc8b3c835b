// Recording a storm as it happens, and running it again with other works.
import ./polder { Polder }
import ./score { Score, Tally }
import ./weather { Storm, Weather }
import ./works { Works }

// A longer storm can't be run again.
pub const longest_storm = 4320

// A run goes on for this long after its storm's last minute.
const minutes_after_storm = 1440

// `start` is the world in the minute before the storm. `skies` has the weather as each of the
// storm's minutes began, with whatever the player had done to it.
pub type Recording { pub readonly start: Polder, skies: List<Weather> }

pub fn Recording.is_too_long(self) -> Bool { @skies.size > longest_storm }

// The minute at which a run ends.
pub fn Recording.end(self) -> Int { @start.minute + @skies.size + minutes_after_storm }

// The storm as it was in each of its minutes.
pub fn Recording.storms(self) -> List<Storm> { @skies.filter_map(sky => sky.next_storm()) }

fn Recording.sky_at(self, minute: Size) -> Weather {
  @skies.get(minute - @start.minute) else Weather.calm()
}

// `current` is the storm that's in the sky.
pub type Recorder { current: Recording? = none }

pub fn Recorder.new() -> Recorder { Recorder {} }

// Call this just before each of the polder's minutes. If that will be the first with a clear sky,
// it returns the storm that has ended.
pub fn Recorder.watch(edit self, polder: Polder) -> Recording? {
  if polder.weather.next_storm() is none { return @current.take() }
  if @current is none { @current = Recording { start: polder, skies: [] } }

  // A storm can be held for ever, so it's only kept until it's known to be too long.
  if edit @current is some(recording) and not recording.is_too_long() {
    recording.skies.push(polder.weather)
  }

  none
}

// The world in the minute before the storm, with these works on it and a clear sky.
pub fn Recording.start_with(self, works: Works) -> Polder {
  claim result.works == works and result.minute == @start.minute
  claim identical(result.water, @start.water) and identical(result.silt, @start.silt)

  var polder = copy @start
  polder.rebuild(works)
  polder.weather = Weather.calm()
  polder
}

// One set of works on its way through a recorded storm. Nothing but `step` can change it, so its
// score can't depend on how it's watched.
pub type Run { pub readonly polder: Polder, pub readonly tally: Tally = Tally {} }

pub fn Run.new(storm: Recording, works: Works) -> Run { Run { polder: storm.start_with(works) } }

pub fn Run.is_over(self, storm: Recording) -> Bool { @polder.minute >= storm.end() }

// A run that's over stands still.
pub fn Run.step(edit self, storm: Recording) {
  spec was = old @polder.minute
  claim if was >= storm.end() { identical(self, old self) } else { @polder.minute == was + 1 }
  claim @polder.works == old @polder.works

  // Whatever the works, the sky has the storm that was recorded for this minute, and then no other.
  claim if storm.start.minute <= was < storm.end() {
    match storm.skies.get(was - storm.start.minute) {
      some(sky) => identical(@polder.weather.storm, sky.next_storm())
      none => @polder.weather.storm is none
    }
  }

  if @is_over(storm) { return }
  @polder.weather = storm.sky_at(@polder.minute)
  @polder.step()
  @tally.count(@polder)
}

pub fn Run.score(self, storm: Recording) -> Score? {
  if @is_over(storm) { Score { works: @polder.works, tally: @tally } } else { none }
}
