// A simulated rig for tests: a scale, a pump and a technician, who all see the same cylinders.
import sim
import tasks
import ./alarm { Alarm }
import ./pump { Pump, Valve }
import ./scale { Reading, Scale }
import ./technician { Technician }

// What the technician puts on the scale at a prompt, and then scans. At `knocked_at` the flow
// pauses, and the scale reads 45,000 g until the valve is told to close.
pub data Swap { scan: Text, gross: Int, knocked_at: Int? = none }

// How far the cylinder on the scale has got since its prompt.
pub type Stage =
  | starting  // Its inlet hasn't been told to open.
  | filling
  | closing   // The valve has been told to close.
  | weighing  // The wait for the valve is over, and the final weight is being taken.
  | reported  // The technician has been told what was recovered.

// When the technician enters something without being asked.
pub type Cue =
  | stage(Stage)
  | weight(Int)   // The cylinder has reached this gross weight.
  | opening(Int)  // The inlet has been told to open this many times.

// It waits from its cue until the logger next listens, as a line at a terminal does.
pub type Entry = (Cue, Technician.listen)

pub shared type Rig {
  pub swaps: List<Swap> = [],  // Once these run out, the technician answers a prompt with "done".
  pub unit_grams: Int = 1_000_000_000,  // The technician also types "done" when these run out.
  pub grams_per_tick: Int = 10,
  pub closing_ticks: Int = 5,
  pub gross: Int = 0,
  pub valve: Valve = :closed,
  pub said: List<Text> = [],
  pub answer_ms: Int = 0,  // How long each device takes to answer.
  pub garbles_every_other_weight: Bool = false,
  pub pump_asked_at: List<MonotonicTime> = [],

  // Each of these happens once the scale has reached that weight.
  pub scale_dies_at: Int? = none,
  pub pump_dies_at: Int? = none,
  pub status_dies_at: Int? = none,  // The controller still obeys commands.
  pub valve_trips_at: Int? = none,  // The valve closes by itself.
  pub surges_at: Int? = none,       // The flow becomes twenty times as fast.
  pub lifted_at: Int? = none,
  pub propped_at: (Int, Int)? = none,  // Something then bears this many grams of the weight.
  pub leaks_at: (Int, Int)? = none,    // This many grams a tick then pass the closed valve.

  pub entries: List<Entry> = [],  // They're heard in order.

  stage: Stage = :starting,
  openings: Int = 0,
  knocked_at: Int? = none,
  ticks_to_close: Int = 0,
  weighings: Int = 0,
  now: MonotonicTime? = none,
}

pub fn Rig.new(valve: Valve = :closed) -> Rig { Rig { valve } }

const tick = 100ms

// Lets refrigerant flow for the time that has passed.
fn Rig.catch_up(edit self) {
  var now = @now else Clock.monotonic()
  while now + tick <= Clock.monotonic() {
    now = now + tick
    if @has_reached(@valve_trips_at) { @valve = :closed }
    if @valve is not :closed {
      var flow = min(@grams_per_tick * if @has_reached(@surges_at) { 20 } else { 1 }, @unit_grams)
      if @knocked_at is some(gross) { flow = min(flow, gross - @gross) }
      @gross += flow
      @unit_grams -= flow
    }

    @gross += @leak()
    if @valve is :moving {
      @ticks_to_close -= 1
      if @ticks_to_close <= 0 { @valve = :closed }
    }
  }

  @now = now
}

fn Rig.leak(self) -> Int {
  if @valve is :closed and @leaks_at is some((gross, grams)) and @gross >= gross {
    grams
  } else {
    0
  }
}

fn Rig.has_reached(self, gross: Int?) -> Bool { gross is some(grams) and @gross >= grams }

fn Rig.pump_misses_request(edit self) -> Bool {
  @pump_asked_at.push(Clock.monotonic())
  if @answer_ms > 0 { Sim.delay(@answer_ms) }
  @has_reached(@pump_dies_at) or sim.should_fail("garbled request")
}

fn Rig.reported_valve(self) -> Valve {
  if @valve is :open and sim.should_fail("valve still opening") { :moving } else { @valve }
}

pub Rig is Scale {
  fn weigh(edit self, _device: Path) -> Scale.weigh {
    @catch_up()
    if @answer_ms > 0 { Sim.delay(@answer_ms) }
    @weighings += 1
    if @stage is :closing { @stage = :weighing }
    if @garbles_every_other_weight and @weighings % 2 == 1 { return :no_weight }
    if @has_reached(@scale_dies_at) or sim.should_fail("garbled weight") { return :no_weight }
    :weight(Reading { gross: @load(), is_steady: @valve is :closed and @leak() == 0 })
  }
}

// The weight that rests on the scale.
fn Rig.load(self) -> Int {
  if @has_reached(@lifted_at) { return 0 }
  if @has_reached(@knocked_at) and @valve is :open { return 45_000 }
  if @propped_at is some((gross, borne)) and @gross >= gross { @gross - borne } else { @gross }
}

pub Rig is Pump {
  fn open_inlet(edit self, _device: Path) -> Pump.open_inlet {
    @catch_up()
    @openings += 1
    if @stage is :starting { @stage = :filling }
    if @pump_misses_request() { return :no_answer }
    if not sim.should_fail("valve won't open") { @valve = :open }
    :valve(@reported_valve())
  }

  fn close_inlet(edit self, _device: Path) -> Pump.close_inlet {
    @catch_up()
    if @stage is :filling { @stage = :closing }
    if @pump_misses_request() { return :no_answer }
    if @valve is :open and not sim.should_fail("valve won't close") {
      (@valve, @ticks_to_close) = (:moving, @closing_ticks)
    }

    :valve(@valve)
  }

  fn status(edit self, _device: Path) -> Pump.status {
    @catch_up()
    if @pump_misses_request() or @has_reached(@status_dies_at) { return :no_answer }
    :valve(@reported_valve())
  }
}

pub Rig is Alarm {
  fn show(edit self, text: Str) -> Alarm.show {
    @said.push(text)
    :shown
  }
}

pub Rig is Technician {
  fn say(edit self, text: Str) {
    if @stage is :weighing { @stage = :reported }
    @said.push(text)
  }

  fn listen(edit self, wait: Duration) -> Technician.listen {
    @catch_up()
    if wait == forever { return @answer_prompt() }
    if @entries.first() is some((cue, _)) and @has_come_to(cue) { return @entries.remove(0).1 }
    if @unit_grams == 0 and @valve is :open { :done } else { :quiet }
  }
}

fn Rig.answer_prompt(edit self) -> Technician.listen {
  expect @valve is :closed  // Nobody is asked to disconnect a cylinder while refrigerant flows.
  @stage = :starting
  if @swaps.is_empty() { return :done }
  swap = @swaps.remove(0)
  (@gross, @knocked_at) = (swap.gross, swap.knocked_at)
  :scan(swap.scan)
}

fn Rig.has_come_to(self, cue: Cue) -> Bool {
  match cue {
    :stage(stage) => Int(@stage) >= Int(stage)
    :weight(gross) => @gross >= gross
    :opening(count) => @openings >= count
  }
}

// A shared provider can't wait, so this wraps the rig to make its silences take time.
pub data Unhurried {}

pub Unhurried is Technician {
  forward say

  fn listen(self, wait: Duration) -> Technician.listen {
    heard = Technician.listen(wait)
    if heard is :quiet { _ = tasks.sleep(wait) }
    heard
  }
}

// Holds each alarm back for a minute, by when the valve has to have closed without its help.
pub data PausedScreen {}

pub PausedScreen is Alarm {
  fn show(self, text: Str) -> Alarm.show {
    _ = tasks.sleep(1m)
    expect Pump.status("pump") == :valve(:closed)
    Alarm.show(text)
  }
}
