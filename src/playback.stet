// Plays a story on simulated phones.
import ./phone { Refusal }
import ./record { Item }
import ./report
import ./simulation { Event, Faults, Simulation }
import ./story { Mistake, Step, Story }

pub data Outcome { reports: Text, ticks: Int, events: List<Event> }

// At the end, every phone goes online and they all sync.
pub fn play(tale: Story, faults: Faults, seed: Int) -> Outcome {
  var world = Simulation(tale.names, faults, seed), reports = ""
  for each in tale.steps {
    match each.step {
      :sync => world.sync()
      :on(at, :offline) => world.set_online(at, false)
      :on(at, :online) => world.set_online(at, true)
      :on(at, :crash) => world.crash(at)
      :on(at, :report) => {
        reports += "== On {tale.names[at]}'s phone, at line {each.line_number} ==\n\n"
        reports += "{report.text(world.record_on(at))}\n"
      }
      :on(at, :request(request)) => world.act(at, request) catch refusal {
        fail Mistake { line_number: each.line_number, message: explain(refusal, tale.names[at]) }
      }
    }
  }

  for at in 0..tale.names.size { world.set_online(at, true) }
  world.sync()
  agreed = report.text(world.record_on(0))
  for at in 1..tale.names.size {
    if report.text(world.record_on(at)) != agreed { panic("phones that have synced disagree") }
  }

  reports += "== On every phone, after syncing ==\n\n{agreed}"
  Outcome { reports, ticks: world.now, events: world.events }
}

fn explain(refusal: Refusal, name: Str) -> Text {
  match refusal {
    :unknown(item) =>
      "{name}'s phone doesn't have {describe(item)}. If another phone has it, sync first"
    :removed(item) => "{describe(item)} has been removed. Restore it first"
    :no_such_rule(id) =>
      "{name}'s phone has no such rule: {id}. If another phone has it, sync first"
  }
}

fn describe(item: Item) -> Text {
  match item {
    :entry(id) => "the entry {id}"
    :line(id) => "the line {id}"
  }
}

pub fn Outcome.summary(self) -> Text {
  sent = @events.count(event => event.what is :sent(_, _))
  lost = @events.count(event => event.what is :sent(_, :lost))
  repeated = @events.count(event => event.what is :sent(_, :repeated))
  crashes = @events.count(event => event.what is :crashed | :crashed_saving)
  "ticks: {@ticks}, messages: {sent}, lost: {lost}, repeated: {repeated}, crashes: {crashes}"
}

pub fn trace_line(event: Event) -> Text {
  what = match event.what {
    :acted => "saves its owner's change"
    :sent(to, :sent) => "sends to {to}"
    :sent(to, :lost) => "sends to {to}, but it's lost"
    :sent(to, :repeated) => "sends to {to}, and it's repeated"
    :learned(from, changes) => "gets {changes.with_noun("change", "changes")} from {from}"
    :crashed => "crashes"
    :crashed_saving => "crashes while saving"
    :started(changes) => "starts with {changes.with_noun("change", "changes")}"
  }

  "tick {event.tick}: {event.phone} {what}"
}
