// Draws cars that stop short of their group's threshold, and checks the server's verdict against
// the slow model of short groups.
import json
import server/scenarios
import /src/mileage { Km }
import /src/verdict { Figures }
import ./helpers/comparisons { compared, swapped }
import ./helpers/fleets { add_cars, one_stretch }
import ./helpers/plain_groups { PlainGroup, sound_cars }
import ./helpers/scenes { fault, reading, with_no_vehicle_limit }
import ./models/slow_short_groups { should_win }

with scenarios

type Few = Int where 0 <= it <= 3
type ShortWay = Km where 0 <= it <= 333.3

// A car that stops early. Three of them are still short of a group's threshold.
data Stint { km: ShortWay, rated: Few, unrated: Few, lost: Few }
type Stints = List<Stint> where it.size <= 3

fn Stint.log(self, version: Str) -> List<Text> {
  var log = one_stretch(version, @rated, km: @km)
  for i in 0..@unrated { log.push(fault(log.size + 1, 1001, "U{i}")) }
  if @lost > 0 { log.push(reading(log.size + 1 + @lost, 1002, @km)) }
  log
}

table Reach | km: Km {
  nearly    | 999.9
  just      | 1000
  far       | 50_000
}

// A group that isn't comparable. One version has only stints in it, and the other has one car.
data Outpost { stints: Stints, are_on_old: Bool, other_reach: Reach, other_episodes: Few }
type Outposts = List<Outpost> where it.size <= 4

fn Outpost.add(self, climate: Str) {
  (stopped, other) = if @are_on_old { ("1.0", "2.0") } else { ("2.0", "1.0") }
  for i, stint in @stints {
    _ = add_cars("{climate}-{i}-", 1, climate, stint.log(stopped))
  }

  _ = add_cars(
    "{climate}-other",
    1,
    climate,
    one_stretch(other, @other_episodes, km: @other_reach.km),
  )
}

// What each version has there, with 2.0 as `own`.
fn Outpost.group(self) -> PlainGroup {
  stopped = @stints.map(it => Figures {
    km: it.km,
    rated: it.rated,
    unrated: it.unrated,
    possibly_missing: it.lost,
  })

  other = sound_cars(1, @other_reach.km, @other_episodes)
  if @are_on_old {
    PlainGroup { own: other, rival: stopped }
  } else {
    PlainGroup { own: stopped, rival: other }
  }
}

// In each group that the reply shows to be short for 2.0, a real car drives the rest.
fn fill_short_groups() {
  for group in json.parse(compared().body).at("groups").items() {
    (own, climate) = (group.at("candidate"), group.at("climate").text())
    rest = 1000 - own.at("km").decode<Km>()
    faults = ["episodes", "unrated_episodes", "possibly_missing"].sum(it => own.at(it).int())
    if rest > 0 and faults > 0 and group.at("baseline").at("km").decode<Km>() >= 1000 {
      _ = add_cars("{climate}-rest", 1, climate, one_stretch("2.0", 0, km: rest))
    }
  }
}

test "wherever its cars stop, a version wins as the model says, and still does when others drive the rest" (
  outposts: Outposts,
  rival_episodes: Few,
) {
  set_time_limit(120s)
  with_no_vehicle_limit(() => {
    _ = add_cars("A", 5, "mild", one_stretch("1.0", rival_episodes))
    _ = add_cars("B", 5, "mild", one_stretch("2.0", 0))
    where_comparable = compared().text_at("verdict")

    for i, outpost in outposts { outpost.add("outpost{i}") }
    verdict = compared().text_at("verdict")
    expect swapped().text_at("verdict") == verdict.replace("candidate", "baseline")

    mild = PlainGroup {
      own: sound_cars(5, 10_000, 0),
      rival: sound_cars(5, 10_000, rival_episodes),
    }

    is_undone = where_comparable == "candidate_better"
      and not should_win([mild] + outposts.map(it => it.group()))
    expect verdict == if is_undone { "uncompared_faults" } else { where_comparable }

    fill_short_groups()
    if verdict == "candidate_better" { expect compared().text_at("verdict") == verdict }
  })
}
