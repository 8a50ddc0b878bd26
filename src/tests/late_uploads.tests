// Missing events count against a version until they arrive.
import server/scenarios { Reply }
import /src/mileage { Km }
import ./helpers/comparisons { compared }
import ./helpers/fleets { add_cars, one_stretch }
import ./helpers/scenes { fault, install, reading, send, with_no_vehicle_limit }

with scenarios

test "a version whose faults are late doesn't win in the meantime" {
  with_no_vehicle_limit(() => {
    _ = add_cars("A", 5, "mild", one_stretch("1.0", 8))
    before_faults = [install(1, 0, "2.0", 0), reading(2, 900, 10_000)]
    cars = add_cars("B", 5, "mild", before_faults + [reading(11, 1000, 10_100)])
    expect compared().text_at("verdict") == "awaiting_uploads"
    expect compared().int_at("groups.0.candidate.possibly_missing") == 40

    for car in cars {
      _ = car.upload(List.filled_by(8, i => fault(3 + i, 950, "P{i}")))
    }

    expect compared().text_at("verdict") == "no_clear_difference"
    expect compared().int_at("candidate.episodes") == 40
  })
}

test "nor does it win when just some of them arrive" {
  with_no_vehicle_limit(() => {
    _ = add_cars("A", 5, "mild", one_stretch("1.0", 8))
    before_faults = [install(1, 0, "2.0", 0), reading(2, 900, 10_000)]
    cars = add_cars("B", 5, "mild", before_faults + [reading(11, 1000, 10_100)])
    late = List.filled_by(8, i => fault(3 + i, 950, "P{i}"))

    // Either all but the first arrive, or one that splits the gap in two.
    send(cars, late[1..each(8, 2)])
    expect compared().text_at("verdict") == "awaiting_uploads"
    expect compared().int_at("groups.0.candidate.possibly_missing") == 40
  })
}

type Day = fault(is_late: Bool) | drive(is_late: Bool) | switch(to_new: Bool)

// Ten is the most faults that a gap stands for.
type TenDays = List<Day> where it.size <= 10

test "whichever faults and readings are late, they bring no more episodes than were allowed for" (
  days: TenDays,
) {
  set_time_limit(120s)
  var prompt: List<Text> = [install(1, 0, "2.0", 0)], late = List<Text>()
  for i, day in days + [:drive(is_late: false)] {
    (seq, hour, km) = (i + 2, 24 * (i + 1), Km(100 * (i + 1)))
    edit upload = if day is :fault(true) | :drive(true) { late } else { prompt }
    upload.push(match day {
      :fault(_) => fault(seq, hour, "P1")
      :drive(_) => reading(seq, hour, km)
      :switch(to_new) => install(seq, hour, if to_new { "2.0" } else { "1.0" }, km)
    })
  }

  with_no_vehicle_limit(() => {
    cars = add_cars("V", 1, "mild", prompt)
    before = compared()
    send(cars, prompt + late)
    for side in ["groups.0.baseline", "groups.0.candidate"] {
      expect known_episodes(compared(), side)
        <= known_episodes(before, side) + before.int_at("{side}.possibly_missing")
    }
  })
}

fn known_episodes(reply: Reply, side: Str) -> Int {
  reply.int_at("{side}.episodes") + reply.int_at("{side}.unrated_episodes")
}
