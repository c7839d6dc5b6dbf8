// Decides when an aisle is protected, which means that no carriage may move toward it.

import ./layout { millimeter }
import ./signals { AisleReading, BeamReading, GapReading, Readings }

// Nobody fits in an aisle that's narrower than this.
pub const body_width = 150 * millimeter

pub fn shows_room_for_someone(gap: GapReading) -> Bool {
  gap is :far or (gap is :near(width) and width >= body_width)
}

// Why an aisle is protected. Each case holds the aisle's number, but a wheel's is its carriage's.
pub type Protection =
  | occupied(Int)
  | locked_open(Int)
  | silent_beam(Int)
  | silent_gap_sensor(Int)
  | silent_wheel(Int)
  | gap_in_doubt(Int)

pub Protection is Shown {
  fn text(self) -> Text {
    match self {
      :occupied(aisle) => "aisle {aisle} is occupied"
      :locked_open(aisle) => "aisle {aisle} is locked open"
      :silent_beam(aisle) => "the entry beam of aisle {aisle} is silent"
      :silent_gap_sensor(aisle) => "the gap sensor of aisle {aisle} is silent"
      :silent_wheel(carriage) => "the wheel sensor of carriage {carriage} is silent"
      :gap_in_doubt(aisle) => "the gap sensor of aisle {aisle} disagrees with the wheels"
    }
  }
}

pub spec fn Protection.number(self) -> Int {
  match self {
    :occupied(aisle) | :locked_open(aisle) | :gap_in_doubt(aisle) => aisle
    :silent_beam(aisle) | :silent_gap_sensor(aisle) => aisle
    :silent_wheel(carriage) => carriage
  }
}

// What's known of one aisle. Its sensors count as silent until they've been read.
pub data Watch {
  // This stays set after the beam clears, since a beam can't tell who has left.
  is_occupied: Bool,

  // Whether the beam stopped being clear in the last tick.
  is_newly_entered: Bool = false,
  is_locked: Bool = false,
  has_read_gap: Bool = false,
  reading: AisleReading = AisleReading { gap: :silent, beam: :silent },

  // A carriage beside the aisle whose wheel is silent.
  silent_wheel: Int? = none,
}

pub fn Watch.observe(edit self, aisle: Int, readings: Readings) {
  require 0 <= aisle <= readings.wheels.size < readings.aisles.size

  @is_newly_entered = @reading.beam == :clear and readings.aisles[aisle].beam != :clear
  @reading = readings.aisles[aisle]

  // Anyone could walk past a silent beam.
  if @reading.beam != :clear { @is_occupied = true }

  // The shelves may have been moved, and entered, while no driver was running.
  if not @has_read_gap and shows_room_for_someone(@reading.gap) { @is_occupied = true }
  if @reading.gap is not :silent { @has_read_gap = true }

  @silent_wheel = if aisle > 0 and readings.wheels[aisle - 1] is none {
    aisle - 1
  } else if aisle < readings.wheels.size and readings.wheels[aisle] is none {
    aisle
  } else {
    none
  }
}

// If there are several reasons, those that may mean a person come first.
pub fn Watch.protection(self, aisle: Int, is_gap_in_doubt: Bool) -> Protection? {
  if @reading.beam == :silent { return :silent_beam(aisle) }
  if @is_occupied { return :occupied(aisle) }
  if @reading.gap is :silent { return :silent_gap_sensor(aisle) }
  if @silent_wheel is some(carriage) { return :silent_wheel(carriage) }
  if is_gap_in_doubt { return :gap_in_doubt(aisle) }
  if @is_locked { return :locked_open(aisle) }
  none
}
