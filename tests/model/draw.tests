// Draws the arguments of a trial's steps. Most are valid, and some are just outside what's allowed.

import mapspace { Cell, GroupId, Register, Window }
import ./trial { Trial }

// In a huge space, the model can't follow a place below the base, and one past the end may not be
// an Int.
pub fn within_reach(trial: Trial, at: Int, parent: Int?) -> Int {
  if trial.base > 0 and parent is none { at.clamp(0, trial.model.size) } else { at }
}

pub fn any_parent(edit trial: Trial) -> (Int?, GroupId?) {
  index = trial.rng.below(trial.model.items.size + 1)
  if trial.model.items.get(index) is some(item) and item.id is :group(id) { return (index, id) }
  (none, none)
}

// Draws an address that's usually inside the parent.
pub fn any_at(edit trial: Trial, parent: Int?) -> Int {
  choices = parent.map(index => trial.model.items[index].extent / 2 + 2) else (trial.model.size + 2)
  at = trial.rng.below(choices) - 1
  within_reach(trial, at, parent)
}

// Draws a number below a limit, or now and then -1.
pub fn any_count(edit trial: Trial, limit: Int) -> Int {
  if trial.rng.below(30) == 0 { -1 } else { trial.rng.below(limit) }
}

// Small priorities often tie, and extreme ones add up to more than an i32 holds.
pub fn any_priority(edit trial: Trial) -> i32 {
  match trial.rng.below(4) {
    0 => i32.max_value() - i32(trial.rng.below(2))
    1 => i32.min_value() + i32(trial.rng.below(2))
    else => i32(trial.rng.below(5) - 2)
  }
}

pub fn any_cell(edit trial: Trial) -> Cell {
  array = trial.arrays[trial.rng.below(trial.arrays.size)]
  Cell { array, index: any_count(edit trial, trial.space.array(array).size + 1) }
}

// Draws a register one time in three, if there are devices.
pub fn any_register(edit trial: Trial) -> Register? {
  if trial.devices.is_empty() or trial.rng.below(3) > 0 { return none }
  device = trial.devices[trial.rng.below(trial.devices.size)]
  count = trial.model.registers.count(register => register.device == device)
  Register { device, index: any_count(edit trial, count + 1) }
}

pub fn any_window(edit trial: Trial, parent: Int?) -> Window {
  (cell, register) = (any_cell(edit trial), any_register(edit trial))
  Window {
    array: if register is none { cell.array } else { none },
    device: register?.device,
    at: any_at(edit trial, parent),
    size: any_count(edit trial, 5),
    offset: register?.index else cell.index,
    repeats: if trial.rng.below(10) == 0 { -trial.rng.below(2) } else { 1 + trial.rng.below(4) },
    priority: any_priority(edit trial),
    is_read_only: trial.rng.below(8) == 0,
    is_enabled: trial.rng.below(8) > 0,
    writes_to: any_register(edit trial),
  }
}

// Draws an address of the model's, or one just outside it.
pub fn any_address(edit trial: Trial) -> Int { trial.rng.below(trial.model.size + 2) - 1 }
