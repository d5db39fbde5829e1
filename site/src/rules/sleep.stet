// How deeply the device sleeps between two wakeups. Costs are worked out in microjoules, which is
// microwatts times seconds, so that nothing is rounded.
import ./chores { Millijoules }
import ./clock { seconds_in_day }

pub type Microwatts = Int where 0 <= it <= 10_000_000

// Every window closes before the second midnight, so no gap is longer than this.
pub type GapLength = Int where 0 <= it <= 2 * seconds_in_day

// From the lightest to the deepest.
pub table Depth | label: Str {
  idle          | "Idle"
  doze          | "Doze"
  suspend       | "Suspend"
  hibernate     | "Hibernate"
}

pub fn Depth.is_deeper_than(self, other: Depth) -> Bool { Int(self) > Int(other) }

// How the device sleeps between pages. It goes to `deepest` if the gap repays that, and no further.
pub table PageSleep | label: Str  | deepest: Depth {
  automatic         | "Automatic" | :hibernate
  idle              | "Idle"      | :idle
  doze              | "Doze"      | :doze
  suspend           | "Suspend"   | :suspend
}

// `round_trip` is the energy that it takes to enter the state and to leave it again.
pub data SleepState { power: Microwatts, round_trip: Millijoules }

pub fn SleepState.can_follow(self, lighter: SleepState) -> Bool {
  @power < lighter.power and @round_trip >= lighter.round_trip
}

// A device is idle whenever it has nothing to do, so that state costs nothing to enter.
pub data SleepStates {
  idle: SleepState,
  doze: SleepState,
  suspend: SleepState,
  hibernate: SleepState,
}
  where idle.round_trip == 0
    and doze.can_follow(idle)
    and suspend.can_follow(doze)
    and hibernate.can_follow(suspend)

pub fn SleepStates.at(self, depth: Depth) -> SleepState {
  match depth {
    :idle => @idle
    :doze => @doze
    :suspend => @suspend
    :hibernate => @hibernate
  }
}

pub fn SleepStates.cost(self, depth: Depth, gap: GapLength) -> Int {
  state = @at(depth)
  state.round_trip * 1000 + state.power * gap
}

// Whether the power that `deeper` saves over the gap is worth more than its dearer round trip.
pub spec fn repays(deeper: SleepState, lighter: SleepState, gap: Int) -> Bool {
  (lighter.power - deeper.power) * gap > (deeper.round_trip - lighter.round_trip) * 1000
}

// The cheapest depth for a gap of this many seconds, down to `deepest`. A tie goes to the lighter
// one.
pub fn SleepStates.depth_for(self, gap: GapLength, deepest: Depth = :hibernate) -> Depth {
  claim not result.is_deeper_than(deepest)
  claim every lighter: Depth {
    if result.is_deeper_than(lighter) { repays(@at(result), @at(lighter), gap) }
  }

  claim every other: Depth {
    other.is_deeper_than(deepest) or @cost(result, gap) <= @cost(other, gap)
  }

  var best = Depth.idle
  for depth in Depth.all {
    if not depth.is_deeper_than(deepest) and @cost(depth, gap) < @cost(best, gap) { best = depth }
  }

  best
}

// The shortest gap in which this depth beats every lighter one.
pub fn SleepStates.break_even(self, depth: Depth) -> Int {
  claim every gap: Size {
    (gap >= result) == every lighter: Depth {
      if depth.is_deeper_than(lighter) { repays(@at(depth), @at(lighter), gap) }
    }
  }

  var shortest = 0
  for lighter in Depth.all {
    if depth.is_deeper_than(lighter) {
      shortest = max(shortest, payback_time(@at(depth), @at(lighter)))
    }
  }

  shortest
}

fn payback_time(deeper: SleepState, lighter: SleepState) -> Int {
  require deeper.can_follow(lighter)
  claim every gap: Int { (gap >= result) == repays(deeper, lighter, gap) }

  (deeper.round_trip - lighter.round_trip) * 1000 / (lighter.power - deeper.power) + 1
}
