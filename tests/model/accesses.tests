// Makes each access on both the space and the model, and compares their answers and device calls.

import mapspace { Target }
import ../helpers { Chips }
import ../modes { Mode }
import ./draw
import ./trial { Trial }

// Written values are below this, and the devices' answers start from it.
const value_limit = 1_000_000

// Makes a single write, and then reads the same address.
pub fn set_and_get(edit trial: Trial, targets: [Target?], mode: Mode) {
  (at, value) = (draw.any_address(edit trial), trial.rng.below(value_limit))
  address = trial.base + at
  var real = Chips { answer: value_limit }, expected = Chips { answer: value_limit }
  if trial.first_fault(targets, at, 1, :writing, mode) is some(fault) {
    expect modes.set(edit trial.space, mode, address, value, edit real) fails error
      and error == fault
  } else {
    modes.set(edit trial.space, mode, address, value, edit real)
    trial.model.write(targets[at], value, edit expected)
  }

  found = modes.get(edit trial.space, mode, address, edit real)
  if trial.first_fault(targets, at, 1, :reading, mode) is none {
    expect found == trial.model.read(targets[at], edit expected)
  } else {
    expect found is none
  }

  expect real == expected
}

// Makes a bulk write, and then reads the same addresses in both ways.
pub fn write_and_read(edit trial: Trial, targets: [Target?], mode: Mode) {
  (start, count) = (draw.any_address(edit trial), trial.rng.below(10))
  address = trial.base + start
  values = List.filled_by(count, _ => trial.rng.below(value_limit))
  var real = Chips { answer: value_limit }, expected = Chips { answer: value_limit }
  if trial.first_fault(targets, start, count, :writing, mode) is some(fault) {
    expect modes.write(edit trial.space, mode, address, values, edit real) fails error
      and error == fault
  } else {
    modes.write(edit trial.space, mode, address, values, edit real)
    for i, value in values { trial.model.write(targets[start + i], value, edit expected) }
  }

  var buffer = List.filled(count, 0)
  if trial.first_fault(targets, start, count, :reading, mode) is some(fault) {
    expect modes.read(edit trial.space, mode, address, count, edit real) fails error
      and error == fault
    expect modes.read_into(edit trial.space, mode, address, edit buffer, edit real) fails error
      and error == fault
    expect buffer.all(value => value == 0)
  } else {
    found = modes.read(edit trial.space, mode, address, count, edit real)
    modes.read_into(edit trial.space, mode, address, edit buffer, edit real)
    expect found + buffer
      == List.filled_by(2 * count, i => trial.model.read(targets[start + i % count], edit expected))
  }

  expect real == expected
}

pub fn copy_range(edit trial: Trial, targets: [Target?], mode: Mode) {
  (from, to, count) =
    (draw.any_address(edit trial), draw.any_address(edit trial), trial.rng.below(10))
  (source, destination) = (trial.base + from, trial.base + to)
  var real = Chips { answer: value_limit }, expected = Chips { answer: value_limit }
  refusal = trial.first_fault(targets, from, count, :reading, mode)
    else trial.first_fault(targets, to, count, :writing, mode)
  if refusal is some(fault) {
    expect modes.copy_range(
      edit trial.space,
      mode,
      source,
      destination,
      count,
      edit real,
    ) fails error and error == fault
  } else {
    modes.copy_range(edit trial.space, mode, source, destination, count, edit real)
    values = List.filled_by(count, i => trial.model.read(targets[from + i], edit expected))
    for i, value in values { trial.model.write(targets[to + i], value, edit expected) }
  }

  expect real == expected
}
