// A day in a simulated specimen store, drawn from above.

import shelving { Driver }
import shelving/layout { Carriage, Layout, Limits, millimeter, ticks_per_second }
import shelving/simulator { Simulator }

const jars = Limits { speed: 80, acceleration: 20, jerk: 20 }
const fossils = Limits { speed: 120, acceleration: 80, jerk: 160 }
const column_width = 75 * millimeter
const floor_columns = 52

type Store { driver: Driver, room: Simulator, ticks: Int = 0 }

fn main() {
  var store = Store()
  store.tick()

  Console.print("Aisle 1 is asked for, before anyone has checked the open aisle.")
  store.request(1)

  Console.print("\nAisle 4 is confirmed clear, and aisle 1 is asked for again.")
  store.driver.confirm_clear(4)
  store.request(1)
  store.run(8)

  Console.print("\nA curator steps into aisle 4 as it closes.")
  store.room.aisles[4].beam = :broken
  store.tick()
  store.room.aisles[4].beam = :clear
  store.run(60)

  Console.print("\nShe leaves and confirms that it's clear, and the move is finished.")
  store.driver.confirm_clear(4)
  store.request(1)
  store.run(60)

  Console.print("\nShe locks aisle 1 open, and someone else asks for aisle 3.")
  store.driver.lock_open(1)
  store.request(3)

  Console.print("\nAt closing time she unlocks it, and the shelves are parked apart for the night.")
  store.driver.unlock(1)
  store.driver.park([0, 1, 2, 3, 4], least_width: 100)
  store.run(60)

  widths = List.filled_by(5, aisle => (F64(store.room.gap(aisle)) / F64(millimeter)).to_fixed(1))
  Console.print("\nWith wheels that slip by up to 9%, the aisles measure {widths.join(", ")} mm.")
}

fn Store.new() -> Store {
  carriages = [fossils, jars, fossils, jars].map(limits => Carriage { width: 750, limits })
  plan = Layout.fitted(carriages, opening: 900)
  var room = Simulator(plan, plan.closed_up())
  for index in 0..4 { room.carriages[index].slip = 3 * index }
  Store { driver: Driver(plan, plan.closed_up()), room }
}

// This is the whole control loop. A real one reads its sensors and sets its motors here.
fn Store.tick(edit self) {
  @driver.tick(@room.sense())
  @room.obey(@driver.commands())
  @ticks += 1
}

fn Store.request(edit self, aisle: Int) {
  @driver.open(aisle) catch refusal { Console.print("  Refused: {refusal}.") }
}

// Runs until the move ends or the time is up, and draws the store every two seconds.
fn Store.run(edit self, seconds: Int) {
  for elapsed in 0..seconds * ticks_per_second {
    if not @driver.status.is_moving() { break }
    if elapsed % (2 * ticks_per_second) == 0 { @draw() }
    @tick()
  }

  @draw()
}

// Closed aisles are left out, so that carriages which are closed up touch.
fn Store.draw(self) {
  plan = @driver.layout()
  var floor = ""
  for index, home in plan.closed_up() {
    label = if plan.carriages[index].limits == jars { "[  jars  ]" } else { "[ fossil ]" }
    columns_moved = (@room.positions[index] - home + column_width / 2) / column_width
    floor = floor.pad_end(index * label.size + columns_moved) + label
  }

  time = (F64(@ticks) / F64(ticks_per_second)).to_fixed(1).pad_start(6)
  Console.print("{time} s |{floor.pad_end(floor_columns)}| {@driver.status}")
}
