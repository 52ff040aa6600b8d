// A bank's setups and trackers, with each field in a vector that has a lane for each band. That
// layout is for speed, since a loop over an array of Trackers would take one band at a time.

part of bank

type Each = [F64; bank_size]

data SetupLanes {
  floors: Each = [0.0; bank_size],
  ceilings: Each = [0.0; bank_size],
  margins: Each = [0.0; bank_size],
  // It's the same for every band.
  pace: Pace,
  trill_frames: [Size; bank_size] = [0; bank_size],
  hold_frames: [Size; bank_size] = [0; bank_size],
  swell_multiples: Each = [0.0; bank_size],
  lull_multiples: Each = [0.0; bank_size],
}

inline fn SetupLanes.get(self, k: Size) -> BandSetup {
  require k < bank_size

  BandSetup {
    floor: @floors[k],
    ceiling: @ceilings[k],
    margin: @margins[k],
    pace: @pace,
    trill_frames: @trill_frames[k],
    hold_frames: @hold_frames[k],
    swell_multiple: @swell_multiples[k],
    lull_multiple: @lull_multiples[k],
  }
}

inline fn SetupLanes.set(edit self, k: Size, setup: BandSetup) {
  require k < bank_size

  (@floors[k], @ceilings[k], @margins[k]) = (setup.floor, setup.ceiling, setup.margin)
  (@trill_frames[k], @hold_frames[k]) = (setup.trill_frames, setup.hold_frames)
  (@swell_multiples[k], @lull_multiples[k]) = (setup.swell_multiple, setup.lull_multiple)
}

data TrackerLanes {
  thresholds: Each,
  calls: CallLanes = CallLanes {},
  watches: WatchLanes = WatchLanes {},
  holds: HoldLanes = HoldLanes {},
}

inline fn TrackerLanes.get(self, k: Size) -> Tracker {
  require k < bank_size

  Tracker {
    threshold: @thresholds[k],
    calls: @calls.get(k),
    watch: @watches.get(k),
    hold: @holds.get(k),
  }
}

inline fn TrackerLanes.set(edit self, k: Size, tracker: Tracker) {
  require k < bank_size

  @thresholds[k] = tracker.threshold
  @calls.set(k, tracker.calls)
  @watches.set(k, tracker.watch)
  @holds.set(k, tracker.hold)
}

data CallLanes {
  trill_gaps_left: [Size; bank_size] = [0; bank_size],
  lowest_thresholds: Each = [0.0; bank_size],
  are_in_first_rise: [Bool; bank_size] = [false; bank_size],
  have_cut_in: [Bool; bank_size] = [false; bank_size],
}

inline fn CallLanes.get(self, k: Size) -> Calls {
  require k < bank_size

  Calls {
    trill_gap_left: @trill_gaps_left[k],
    lowest_threshold: @lowest_thresholds[k],
    is_in_first_rise: @are_in_first_rise[k],
    has_cut_in: @have_cut_in[k],
  }
}

inline fn CallLanes.set(edit self, k: Size, calls: Calls) {
  require k < bank_size

  (@trill_gaps_left[k], @lowest_thresholds[k]) = (calls.trill_gap_left, calls.lowest_threshold)
  (@are_in_first_rise[k], @have_cut_in[k]) = (calls.is_in_first_rise, calls.has_cut_in)
}

data HoldLanes {
  frames_left: [Size; bank_size] = [0; bank_size],
  leaps: Each = [0.0; bank_size],
  earlier_thresholds: Each = [0.0; bank_size],
  wind_thresholds: Each = [0.0; bank_size],
  have_begun: [Bool; bank_size] = [false; bank_size],
}

inline fn HoldLanes.get(self, k: Size) -> Hold {
  require k < bank_size

  Hold {
    frames_left: @frames_left[k],
    leap: @leaps[k],
    earlier_threshold: @earlier_thresholds[k],
    wind_threshold: @wind_thresholds[k],
    has_begun: @have_begun[k],
  }
}

inline fn HoldLanes.set(edit self, k: Size, hold: Hold) {
  require k < bank_size

  (@frames_left[k], @leaps[k]) = (hold.frames_left, hold.leap)
  (@earlier_thresholds[k], @wind_thresholds[k]) = (hold.earlier_threshold, hold.wind_threshold)
  @have_begun[k] = hold.has_begun
}

data WatchLanes {
  ages: [Size; bank_size] = [0; bank_size],
  are_first_sounds: [Bool; bank_size] = [true; bank_size],
  first_levels: Each = [0.0; bank_size],
  loudest: Each = [0.0; bank_size],
  earlier_thresholds: Each = [0.0; bank_size],
  steady_frames: [Size; bank_size] = [0; bank_size],
  tone_margins_left: [Size; bank_size] = [0; bank_size],
  quiet_frames: [Size; bank_size] = [0; bank_size],
}

inline fn WatchLanes.get(self, k: Size) -> Watch {
  require k < bank_size

  Watch {
    age: @ages[k],
    is_first_sound: @are_first_sounds[k],
    first_level: @first_levels[k],
    loudest: @loudest[k],
    earlier_threshold: @earlier_thresholds[k],
    steady_frames: @steady_frames[k],
    tone_margin_left: @tone_margins_left[k],
    quiet_frames: @quiet_frames[k],
  }
}

inline fn WatchLanes.set(edit self, k: Size, watch: Watch) {
  require k < bank_size

  (@ages[k], @are_first_sounds[k]) = (watch.age, watch.is_first_sound)
  (@first_levels[k], @tone_margins_left[k]) = (watch.first_level, watch.tone_margin_left)
  (@loudest[k], @earlier_thresholds[k]) = (watch.loudest, watch.earlier_threshold)
  (@steady_frames[k], @quiet_frames[k]) = (watch.steady_frames, watch.quiet_frames)
}
