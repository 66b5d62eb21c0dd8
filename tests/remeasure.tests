// Which drives an overload costs their profiles, and how much room each then needs.

import ../bays { Bays }
import ../spinup { Config, Event }
import ./hardware { Drive }
import ./story { Story, usual_drive, usual_drives }

// Runs through `tick`, with another load on that tick alone.
fn overload_on(edit story: Story, tick: Int, load: Int) -> List<(Int, Event)> {
  var log = story.run_to(tick - 1)
  story.shelf.other_load = load
  log.append(story.run_to(tick))
  story.shelf.other_load = 0
  log
}

test "a drive whose start was undone by a brief overload is served where its old peak fits" {
  only = Bays.of([0])
  var story = Story.new(Config { limit: each(2_600, 2_250) }, usual_drives(1))
  story.driver.request(only)
  expect overload_on(edit story, 10, 1_000) == [(1, :started(0)), (10, :postponed(0))]
  expect story.run_to(300)
    == [(90, :started(0)), (123, :at_speed(0)), (123, :learned(0)), (123, :served(only))]
}

test "both drives whose starts a brief overload undoes are measured again" {
  both = Bays.of([0, 1])
  var story = Story.new(Config { limit: 6_000 }, usual_drives(2))
  story.driver.request(both)
  expect overload_on(edit story, 10, 3_000).last_items(2)
    == [(10, :postponed(1)), (10, :postponed(0))]
  expect story.run_to(300).filter(((_, event)) => event is :started(_) | :served(_))
    == [(90, :started(0)), (124, :started(1)), (157, :served(both))]
}

test "one drive that has grown hungrier overloads a full shelf's supply only once" {
  var story = Story.new(Config { limit: 14_000 }, usual_drives(24))
  story.shelf.other_load = 1_500
  story.shelf.put(5, usual_drive(5, peak: 2_600))
  story.driver.spin_up(Bays.whole_shelf())
  _ = story.run_to(7)
  expect story.shelf.highest_current <= 14_000
  expect story.run_to(8) == List.filled_by(6, at => (8, Event.postponed(5 - at)))
  expect replace(edit story.shelf.highest_current, 0) == 14_100

  expect story.starts_to(87).all(((_, bay)) => bay > 5)
  log = story.run_to(1_000)
  measured = log.filter_map(((_, event)) => if event is :learned(bay) { bay } else { none })
  expect measured.sorted() == [0, 1, 2, 3, 4, 5] and story.shelf.highest_current <= 14_000
  expect Bays.whole_shelf().iter().all(bay => story.shelf.is_up(bay))
  expect story.driver.learned()[5].profile.peak() == 2_600
  expect log[log.size - 1].0 == 372  // README.md quotes this.
}

test "a drive that has grown hungrier fails, and then needs the room of an unknown one" {
  only = Bays.of([0])
  var story = Story.new(Config { limit: 2_600 }, usual_drives(1))
  story.shelf.put(0, usual_drive(0, peak: 2_900))
  story.driver.request(only)
  expect story.run_to(95) == [
    (1, :started(0)),
    (8, :postponed(0)),
    (88, :started(0)),
    (95, :failed(0, :overload)),
    (95, :refused(only, only)),
  ]

  story.driver.retry(0)
  story.driver.request(only)
  expect story.run_to(400) == [(96, :no_room(0))] and story.shelf.powered.is_empty()
}

test "a drive that's replaced or forgotten can't go by the old peak" {
  var story = Story.new(Config { limit: 2_600 }, usual_drives(1))
  story.request([0])
  _ = overload_on(edit story, 10, 1_000)
  if each(true, false) { story.driver.forget(0) } else { story.shelf.put(0, usual_drive(50)) }
  expect story.starts_to(300) == [] and story.row(0).status is :no_room
}

test "a new profile puts an end to an earlier peak and an earlier failure" {
  only = Bays.of([0])
  var story = Story.new(Config { limit: 5_000 }, [usual_drive(0, peak: 4_000)])
  story.shelf.put(0, Drive { ..usual_drive(0), stuck_at: 10 })
  story.driver.spin_up(only)
  expect story.run_to(200).last() == (121, :failed(0, :no_speed))
  story.shelf.put(0, usual_drive(0))
  story.driver.retry(0)
  expect story.run_to(298).last() == (234, :learned(0))
  story.driver.spin_down(only)
  _ = story.run_to(300)

  story.driver.request(only)
  expect overload_on(edit story, 310, 4_000).last() == (310, :postponed(0))
  story.shelf.other_load = 2_751
  expect story.run_to(400) == [(311, :no_room(0))]
  story.shelf.other_load = 2_750
  expect story.run_to(500).last() == (434, :served(only))
}

test "a drive that's measured again doesn't take the room of an earlier request" {
  drives = [usual_drive(0, peak: 1_000), usual_drive(1), usual_drive(2)]
  var story = Story.new(Config { limit: 2_650 }, drives)
  story.driver.spin_up(Bays.of([0]))
  _ = overload_on(edit story, 10, 2_000)
  _ = story.run_to(each(10, 80, 89))
  story.request([1, 2])
  story.request([0])
  _ = story.run_to(300)
  expect story.shelf.powered == Bays.of([0, 1, 2])
}

test "a drive that passes two resting ones leaves room for both, to the milliamp" {
  (limit, first) = each((u32(3_050), (101, 2)), (u32(3_049), (180, 0)))
  pair = Bays.of([0, 1])
  var story = Story.new(Config { limit }, usual_drives(3))
  story.driver.spin_up(pair)
  _ = story.run_to(99)
  for bay in 0..2 { story.stall(bay) }
  story.driver.request(pair)
  story.driver.spin_up(Bays.of([2]))
  expect story.starts_to(300).first() == first and story.shelf.powered.has_all(pair)
}

test "a drive that has lost its profile goes after a larger surge in its group" {
  (only, both) = (Bays.of([0]), Bays.of([0, 1]))
  var story = Story.new(Config { limit: 2_900 }, [usual_drive(0), usual_drive(1, peak: 2_300)])
  story.driver.spin_up(only)
  _ = story.run_to(50)
  story.stall(0)
  expect story.run_to(51) == [(51, :lost_speed(0))]
  story.driver.spin_down(only)
  _ = story.run_to(200)
  story.driver.request(both)
  expect story.run_to(500).filter(((_, event)) => event is not :at_speed(_) | :learned(_))
    == [(201, :started(1)), (234, :started(0)), (267, :served(both))]
}
