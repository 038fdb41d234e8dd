import ./rules/city { Office }
import ./rules/running { run }
import ./rules/sample
import ./rules/works

test "a report says what each blower is doing, and accounts for every capsule" {
  var town = Town(1)
  for _ in 0..14 { _ = town.send(Office.opera.cell(), Office.gazette.cell()) }
  town.tick()
  first = Report.of(town)
  expect (first.posted, first.waiting, first.riding, first.delivered) == (14, 2, 12, 0)
  expect first.overdue == 0 and first.journey_seconds is none
  expect first.blowers[..2] == [
    BlowerRow {
      name: "Jade",
      paint: 0x2fe0a0,
      doing: "Pull 12 from Opera",
      reason: "fullest",
      queued: 2,
    },
    BlowerRow { name: "Cobalt", paint: 0x4b8dff, doing: "Idle", reason: "", queued: 0 },
  ]

  run(edit town, 3)
  expect Report.of(town).blowers[0].doing == "Push 12 to Cobalt box"
}

test "letters that waited long for a tube are fetched because they're overdue" {
  var town = Town(1)
  run(edit town, 80)
  expect Report.of(town).overdue > 0 and Report.of(town).journey_seconds is some(10..=50)
  town.order(:connect(Office.cathedral.cell()))
  while not Report.of(town).blowers[1].doing.ends_with("from Cathedral") { town.tick() }
  expect Report.of(town).blowers[1].reason == "overdue" and town.now() < 84 * ticks.per_second
}

test "a letter is followed from one territory to the next" {
  var town = Town(1), story = Set<Text>()
  number = town.send(Office.opera.cell(), Office.gazette.cell()) else panic("it was refused")
  while town.post.capsules.has(number) {
    story.add(whereabouts(town, number).replace("Your letter for Gazette ", ""))
    town.tick()
  }

  expect story.keys().join(" ")
    == "waits at Opera. is flying to the Jade blower. waits at the Jade blower. "
      + "is flying to a transfer box. waits at a transfer box. is flying to the Cobalt blower. "
      + "waits at the Cobalt blower. is flying to Gazette."
}

test "a transfer box is named for the territory beyond it, and not for one that crosses above that" {
  violet = hex.at(4, 8)
  network = sample.city_after(sample.crossing_orders + [works.Order.split(violet)])
  expect [violet, sample.lime].map(blower => stop_name(network, hex.at(7, 8), blower))
    == ["Lime box", "Violet box"]
}
