// Runs phones on a simulated network, one tick at a time, and crashes them now and then.
import random { Rng }
import ./chip { Chip }
import ./history { Progress }
import ./journal { Flash, PowerCut }
import ./network { Network, Packet, Percent, happens }
import ./phone { Phone, Request }
import ./record { Record }

const max_down_ticks = 3

// `crashes` is a phone's chance of crashing at each tick, and again in each save.
pub data Faults { loss: Percent, repeats: Percent, crashes: Percent }

pub type What =
  | acted
  | sent(to: Text, fate: network.Fate)
  | learned(from: Text, changes: Int)
  | crashed
  | crashed_saving
  | started(changes: Int)

pub data Event { tick: Int, phone: Text, what: What }

type State = up(Phone) | down(until: Int)

type Device {
  name: Text,
  flash: Chip = Chip(),
  state: State = :down(0),
  is_online: Bool = true,
  // What the phone had when it was last up. The simulation reads this, and the phone never does.
  progress: Progress = Map(),
}

// A phone is identified by its position in the list of names that `new` was given.
pub type Simulation {
  devices: List<Device>,
  network: Network,
  crashes: Percent,
  rng: Rng,
  pub readonly now: Int = 0,
  pub readonly events: List<Event> = [],
}

pub fn Simulation.new(names: [Text], faults: Faults, seed: Int) -> Simulation {
  Simulation {
    devices: names.map(name => Device { name }),
    network: Network(faults.loss, faults.repeats, random.stream(seed, 0)),
    crashes: faults.crashes,
    rng: random.stream(seed, 1),
  }
}

// If the phone crashes, its owner waits for it, and asks again unless the change was saved.
pub fn Simulation.act(edit self, at: Size, request: Request) {
  before = @changes_made(at)
  while @changes_made(at) == before {
    now = @now
    @run_on(at, (edit running, edit flash) => with Flash = edit flash { running.act(request, now) })
  }

  @note(at, :acted)
  @tick()
}

fn Simulation.changes_made(edit self, at: Size) -> Size {
  @wait_for(at)
  @devices[at].progress.get(@devices[at].name) else 0
}

pub fn Simulation.record_on(edit self, at: Size) -> Record {
  @wait_for(at)
  :up(running) = @devices[at].state else panic("the phone has just been waited for")
  running.record
}

pub fn Simulation.set_online(edit self, at: Size, is_online: Bool) {
  @devices[at].is_online = is_online
}

pub fn Simulation.crash(edit self, at: Size) {
  @wait_for(at)
  @shut_down(at, :crashed)
}

// Runs until the phones that are online have the same changes.
pub fn Simulation.sync(edit self) {
  while not @is_in_sync() { @tick() }
}

fn Simulation.is_in_sync(self) -> Bool {
  first = @devices.find_where(device => device.is_online) else return true
  @devices.all(device => not device.is_online or device.progress == @devices[first].progress)
}

fn Simulation.wait_for(edit self, at: Size) {
  while @devices[at].state is :down(_) { @tick() }
}

pub fn Simulation.tick(edit self) {
  @now += 1
  for at in 0..@devices.size {
    match @devices[at].state {
      :down(until) => if @now >= until { @start(at) }
      :up(_) => if happens(edit @rng, @crashes) { @shut_down(at, :crashed) }
    }
  }

  for packet in @network.arrivals(@now) { @deliver(packet) }
  for from in 0..@devices.size {
    for to in 0..@devices.size {
      if from != to { @send(from, to) }
    }
  }
}

fn Simulation.send(edit self, from: Size, to: Size) {
  if not @devices[from].is_online { return }
  :up(running) = @devices[from].state else return
  message = running.message_for(@devices[to].name)
  fate = @network.send(to, message, @now)
  @note(from, :sent(@devices[to].name, fate))
}

fn Simulation.deliver(edit self, packet: Packet) {
  if not @devices[packet.to].is_online { return }
  before = @changes_held(packet.to)
  @run_on(packet.to, (edit running, edit flash) => with Flash = edit flash {
    running.receive(packet.message)
  })

  gained = @changes_held(packet.to) - before
  if gained > 0 { @note(packet.to, :learned(packet.message.from, gained)) }
}

// Runs a step on a phone, unless it's down. If the step saves anything, the power may fail.
fn Simulation.run_on<E>(edit self, at: Size, step: fn(edit Phone, edit Chip) fails PowerCut | E) {
  edit device = @devices[at]
  :up(running) = edit device.state else return
  device.flash.cut_next_write(if happens(edit @rng, @crashes) { i128(@rng.next()) } else { none })
  step(edit running, edit device.flash) catch PowerCut(_) { return @shut_down(at, :crashed_saving) }
  device.progress = running.history.progress()
}

fn Simulation.start(edit self, at: Size) {
  edit device = @devices[at]
  running = with Flash = edit device.flash { phone.start(device.name) }
  device.progress = running.history.progress()
  device.state = :up(running)
  @note(at, :started(@changes_held(at)))
}

// The phone loses all that isn't on its flash.
fn Simulation.shut_down(edit self, at: Size, what: What) {
  @devices[at].state = :down(@now + @rng.between(1, max_down_ticks))
  @note(at, what)
}

fn Simulation.changes_held(self, at: Size) -> Int { @devices[at].progress.values().sum() }

fn Simulation.note(edit self, at: Size, take what: What) {
  @events.push(Event { tick: @now, phone: @devices[at].name, what })
}
