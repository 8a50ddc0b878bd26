// A short life of one car, for tests to draw.
import /src/mileage { Km }
import ./scenes { fault, install, reading }

pub type Days = Int where 1 <= it <= 5

pub type Step =
  | faults(Days)
  | drive
  | wind_back
  | switch(to_new: Bool, has_reading: Bool)
  | lose_event

pub type Story = List<Step> where it.size <= 8

// The car begins on "2.0". Its faults are a day apart, so each is an episode.
pub fn log_of(story: Story, code: Str) -> List<Text> {
  var log: List<Text> = [install(1, 0, "2.0", 1000)], seq = 1, odometer: Km = 1000
  for step in story {
    for _ in 0..if step is :faults(days) { days } else { 1 } {
      seq += 1
      odometer += if step is :wind_back { -100 } else { 20 }
      match step {
        :faults(_) => log.push(fault(seq, 24 * seq, code))
        :drive | :wind_back => log.push(reading(seq, 24 * seq, odometer))
        :switch(to_new, has_reading) => {
          km = if has_reading { some(odometer) } else { none }
          log.push(install(seq, 24 * seq, if to_new { "2.0" } else { "other" }, km))
        }
        :lose_event => {}
      }
    }
  }

  log
}
