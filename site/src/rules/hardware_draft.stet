// The hardware's figures as they stand in a form, where any of them may still be blank.
import ./chores { Millijoules }
import ./day { Hardware, MilliwattHours }
import ./drafts { updated }
import ./refusals { Refusal }
import ./sleep { Depth, Microwatts, PageSleep, SleepState, SleepStates }

pub data StateDraft { power: Microwatts?, round_trip: Millijoules? }

// `states` has one for each depth, in order.
pub data HardwareDraft {
  wakeup: Millijoules?,
  radio_start: Millijoules?,
  page_turn: Millijoules?,
  battery: MilliwattHours?,
  states: List<StateDraft>,
  between_pages: PageSleep,
}

pub fn HardwareDraft.of(hardware: Hardware) -> HardwareDraft {
  states = Depth.all.map(depth => hardware.sleep.at(depth))
  HardwareDraft {
    wakeup: hardware.wakeup,
    radio_start: hardware.radio_start,
    page_turn: hardware.page_turn,
    battery: hardware.battery,
    states: states.map(state => StateDraft { power: state.power, round_trip: state.round_trip }),
    between_pages: hardware.between_pages,
  }
}

pub fn HardwareDraft.caught_up(
  self,
  opened: HardwareDraft,
  newest: HardwareDraft,
) -> HardwareDraft {
  HardwareDraft {
    wakeup: updated(@wakeup, opened.wakeup, newest.wakeup),
    radio_start: updated(@radio_start, opened.radio_start, newest.radio_start),
    page_turn: updated(@page_turn, opened.page_turn, newest.page_turn),
    battery: updated(@battery, opened.battery, newest.battery),
    states: List.filled_by(
      @states.size,
      i => @states[i].caught_up(opened.states[i], newest.states[i]),
    ),
    between_pages: updated(@between_pages, opened.between_pages, newest.between_pages),
  }
}

fn StateDraft.caught_up(self, opened: StateDraft, newest: StateDraft) -> StateDraft {
  StateDraft {
    power: updated(@power, opened.power, newest.power),
    round_trip: updated(@round_trip, opened.round_trip, newest.round_trip),
  }
}

pub fn HardwareDraft.to_hardware(self) -> Hardware {
  Hardware {
    wakeup: @wakeup else fail Refusal.blank_field,
    radio_start: @radio_start else fail Refusal.blank_field,
    page_turn: @page_turn else fail Refusal.blank_field,
    battery: @battery else fail Refusal.blank_field,
    sleep: @to_sleep_states(),
    between_pages: @between_pages,
  }
}

pub fn HardwareDraft.to_sleep_states(self) -> SleepStates {
  states = @states.map(state => SleepState {
    power: state.power else fail Refusal.blank_field,
    round_trip: state.round_trip else fail Refusal.blank_field,
  })

  for i in 1..states.size {
    if not states[i].can_follow(states[i - 1]) {
      fail Refusal.not_deeper(Depth.all[i], Depth.all[i - 1])
    }
  }

  SleepStates { idle: states[0], doze: states[1], suspend: states[2], hibernate: states[3] }
}

test "a draft of the hardware gives the same hardware back" (hardware: Hardware) {
  expect HardwareDraft.of(hardware).to_hardware() == hardware
}
