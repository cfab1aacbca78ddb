// One tow's trip: how fast it runs, how long it stops, and when it's at each place.
import ./river { Place, miles_between }
import ./units { hour }

// A lock's chamber takes a towboat and this many barges. A longer tow goes through in two parts.
pub const chamber_barges = 6
pub const whole_lockage = 90
pub const two_part_lockage = 4 * hour
pub const berth_minutes_per_barge = 40

// A tow's weight class goes up by one for each full thousand tons, and adds a minute to every mile.
pub const tons_per_class = 1000

// The minutes that a mile takes.
pub fn pace(is_upbound: Bool, weight_class: Int) -> Int {
  (if is_upbound { 12 } else { 6 }) + weight_class
}

// All that the traffic on the river needs to know about a tow. A boat's later trip `follows` the
// one that's listed before it. Its route may open with an empty run, which takes up the steps
// before `loads_at`, and ends at the dock where she then loads.
pub data Sailing {
  route: List<Place>,
  departure: Int,
  barges: Size,
  pace: Size,
  follows: Bool = false,
  loads_at: Size = 0,
  empty_pace: Size = 0,
}
  where loads_at < route.size
    and (loads_at == 0 or (follows and route[loads_at - 1] == route[loads_at]))

pub fn Sailing.locks_in_two_parts(self) -> Bool { @barges > chamber_barges }

pub fn Sailing.berth_minutes(self) -> Int { @barges * berth_minutes_per_barge }

// Loading is timed to end at the departure that was ordered.
pub fn Sailing.loading_time(self) -> Int { @departure - @berth_minutes() }

// How long the tow holds the lock or the berth at a step of its route. It passes shoals, and the
// docks between its own two, without stopping.
pub fn Sailing.minutes_held(self, step: Int) -> Int {
  if step == @loads_at or step == @route.size - 1 { return @berth_minutes() }
  if @route[step].kind != :lock { return 0 }
  if @locks_in_two_parts() { two_part_lockage } else { whole_lockage }
}

// A tow's time at one place. It waits its turn from `arrives` until `starts`.
pub data Call { place: Place, arrives: Int, starts: Int, leaves: Int, is_empty_run: Bool }

pub fn Call.wait(self) -> Int { @starts - @arrives }

pub fn Call.is_stop(self) -> Bool { @starts < @leaves }

// The boat is free for this trip from when it `begins`.
pub type Voyage {
  pub readonly sailing: Sailing,
  pub readonly begins: Int,
  pub readonly calls: List<Call>,
  pub readonly next_arrival: Int,
}
  claim @calls.size <= @sailing.route.size
  claim every step, call in @calls {
    call.place == @sailing.route[step]
      and call.is_empty_run == (step < @sailing.loads_at)
      and call.arrives <= call.starts
      and call.leaves == call.starts + @sailing.minutes_held(step)
  }
  claim every step, call in @calls { call.arrives == arrival(@sailing, @begins, @calls, step) }
  claim if @calls.size < @sailing.route.size {
    @next_arrival == arrival(@sailing, @begins, @calls, @calls.size)
  }

// Each leg starts when the tow really left the last place, so every wait is carried forward. She
// joins the queue to load when loading should start, or when she gets there, if that's later.
spec fn arrival(sailing: Sailing, begins: Int, calls: [Call], step: Int) -> Int {
  should_load = sailing.departure - sailing.berth_minutes()
  if step == 0 {
    return if sailing.loads_at == 0 { max(begins, should_load) } else { begins }
  }

  pace_now = if step <= sailing.loads_at { sailing.empty_pace } else { sailing.pace }
  miles = miles_between(sailing.route[step - 1], sailing.route[step])
  gets_there = calls[step - 1].leaves + miles * pace_now
  if step == sailing.loads_at { max(gets_there, should_load) } else { gets_there }
}

pub fn Voyage.new(sailing: Sailing) -> Voyage {
  begins = sailing.loading_time()
  Voyage { sailing, begins, calls: [], next_arrival: begins }
}

// Gives a later trip the minute when its boat is really free.
pub fn Voyage.begin_at(edit self, time: Int) {
  require @calls.is_empty()

  @begins = time
  @next_arrival = if @sailing.loads_at == 0 { max(time, @sailing.loading_time()) } else { time }
}

// No tow makes a mile in less than the pace of an empty one going down.
pub proof fn time_runs_forward(voyage: Voyage, sooner: Int, later: Int) {
  require voyage.sailing.pace >= 6 and voyage.sailing.empty_pace >= 6
  require 0 <= sooner < later < voyage.calls.size
  claim leaves_time_to_run(voyage.calls[sooner], voyage.calls[later])
  decreases later

  if sooner < later - 1 { time_runs_forward(voyage, sooner, later - 1) }
}

// The first call is over soon enough for a boat to have run from there to the second.
pub spec fn leaves_time_to_run(first: Call, second: Call) -> Bool {
  first.leaves + 6 * miles_between(first.place, second.place) <= second.arrives
}

pub fn Voyage.is_over(self) -> Bool { @calls.size == @sailing.route.size }

pub fn Voyage.next_place(self) -> Place { @sailing.route[@calls.size] }

// Takes the tow through its next place, whose lock or berth is taken until `free_at`.
pub fn Voyage.advance(edit self, free_at: Int) -> Call {
  require not @is_over()

  arrives = @next_arrival
  held = @sailing.minutes_held(@calls.size)
  starts = if held > 0 { max(arrives, free_at) } else { arrives }
  is_empty_run = @calls.size < @sailing.loads_at
  call = Call { place: @next_place(), arrives, starts, leaves: starts + held, is_empty_run }
  @calls.push(call)
  if @sailing.route.get(@calls.size) is some(next) {
    pace_now = if is_empty_run { @sailing.empty_pace } else { @sailing.pace }
    @next_arrival = call.leaves + miles_between(call.place, next) * pace_now
    if @calls.size == @sailing.loads_at {
      @next_arrival = max(@next_arrival, @sailing.loading_time())
    }
  }

  call
}

// When the boat gets to the dock where she's to load.
pub fn Voyage.at_dock(self) -> Int {
  if @sailing.loads_at == 0 { @begins } else { @calls[@sailing.loads_at - 1].leaves }
}

pub fn Voyage.loading(self) -> Call { @calls[@sailing.loads_at] }

// When the tow really leaves its dock, which is later than ordered if the boat was late or the
// berth was busy.
pub fn Voyage.casts_off(self) -> Int { @loading().leaves }

// When the last of its cargo is ashore.
pub fn Voyage.unloaded(self) -> Int { @calls[@calls.size - 1].leaves }

pub fn Voyage.waiting(self) -> Int { @calls.sum(call => call.wait()) }
