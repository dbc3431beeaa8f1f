import ./helpers { food, visa }

const stormy = Faults { loss: 40, repeats: 30, crashes: 20 }

fn shops(edit world: Simulation, at: Size) -> List<Text> {
  world.record_on(at).entries().map(entry => "{entry.id} {entry.purchase.shop}")
}

// The changes on a phone's flash, in the order that it saved them.
pub fn saved_changes(world: Simulation, at: Size) -> List<record.Change> {
  var flash = copy world.devices[at].flash
  with Flash = edit flash { journal.open().1 }
}

test "whatever fails, each entry reaches every phone exactly once" (seed: Int) {
  names: List<Text> = ["ann", "ben", "tablet"]
  var world = Simulation(names, stormy, seed), expected = List<Text>()
  for number in 1..=5 {
    for at, name in names {
      world.act(at, :write(food(number, 1, "shop {at} {number}")))
      expected.push("{name}-{number} shop {at} {number}")
    }
  }

  world.sync()
  for at in 0..3 { expect shops(edit world, at) == expected }
}

test "phones sync at the highest fault rates, having met every kind of fault" {
  var world = Simulation(["ann", "ben"], Faults { loss: 90, repeats: 90, crashes: 90 }, each(0..5))
  for at in 0..10 {
    world.act(at % 2, :statement([visa(at, 1, "A"), visa(at + 1, 1, "A")]))
  }

  world.sync()
  expect world.record_on(each(0, 1)).lines().size == 11
  for what in [What.crashed, :crashed_saving, :sent("ben", :lost), :sent("ben", :repeated)] {
    expect world.events.any(event => event.what == what)
  }
}

test "an offline phone hears nothing and tells nothing, and keeps its entries" (seed: Int) {
  var world = Simulation(["ann", "ben"], stormy, seed)
  world.set_online(0, false)
  world.act(0, :write(food(1, 1, "Aldi")))
  world.act(1, :write(food(1, 1, "Lidl")))
  world.crash(0)
  for _ in 0..30 { world.tick() }
  world.sync()
  expect shops(edit world, 0) == ["ann-1 Aldi"]
  expect shops(edit world, 1) == ["ben-1 Lidl"]
}

test "a phone that goes offline after syncing hears nothing more" (seed: Int) {
  var world = Simulation(["ann", "ben"], Faults { loss: 0, repeats: 0, crashes: 0 }, seed)
  world.act(0, :write(food(1, 1, "Aldi")))
  world.sync()
  world.set_online(0, false)
  world.act(1, :write(food(1, 1, "Lidl")))
  for _ in 0..30 { world.tick() }
  expect shops(edit world, 0) == ["ann-1 Aldi"]
}

test "a seed repeats a run exactly" (seed: Int) {
  runs = List.filled_by(2, _ => {
    var world = Simulation(["ann", "ben"], stormy, seed)
    world.act(0, :write(food(1, 1, "Aldi")))
    world.sync()
    copy world.events
  })

  expect runs[0] == runs[1]
}
