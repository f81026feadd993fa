import ./samples { at }
import ./setup { Setup }

fn parse_clocks(clocks: Str) -> Group { Group.parse(Setup.clocked(clocks).group_json()) }

test "a clock without hours covers its own station's other hours, wherever it's listed" {
  all_day = `{"station":"rock","slots":["hit","gold"]}`
  mornings = `{"station":"rock","hours":[6,7,7],"slots":["Soul"]}`
  nights = `{"station":"pop","hours":[23,0,6],"slots":["calm"]}`
  group = parse_clocks(each("{all_day},{mornings},{nights}", "{nights},{mornings},{all_day}"))
  (station, hour, first_slot) = each(
    ("rock", 5, "hit"),
    ("rock", 6, "Soul"),
    ("rock", 7, "Soul"),
    ("rock", 23, "hit"),
    ("pop", 0, "calm"),
    ("pop", 23, "calm"),
    ("pop", 7, "no clock"),
    ("jazz", 6, "no clock"),
  )
  found = group.clock(station, at(hour))
  expect (if found is some(clock) { "{clock.slot(0)}" } else { "no clock" }) == first_slot
}

test "a mistake in a clock is explained" {
  (clocks, reason) = each(
    (`{"station":"folk","slots":["a"]}`, "a clock for folk"),
    (`{"station":"rock"}`, "slots"),
    (`{"station":"rock","slots":[]}`, "can't be empty"),
    (`{"station":"rock","slots":["a"," \u00a0"]}`, "blank slot"),
    (`{"station":"rock","hours":[],"slots":["a"]}`, "can't be empty"),
    (`{"station":"rock","hours":[24],"slots":["a"]}`, "0 to 23"),
    (`{"station":"rock","hours":[-1],"slots":["a"]}`, "0 to 23"),
    (`{"station":"rock","hour":[6],"slots":["a"]}`, "hour"),
    (`{"station":"pop","slots":["a"]},{"station":"pop","slots":["a"]}`, "two clocks without hours"),
    (
      `{"station":"pop","hours":[6,7],"slots":["a"]},{"station":"pop","hours":[7],"slots":["a"]}`,
      "pop has two clocks for hour 7",
    ),
  )
  expect parse_clocks(clocks) fails e and e.reason.contains(reason)
}
