// Runs trials, and compares the whole space with the model after each step.

import mapspace { Location, Span, Target }
import ../modes { Mode }
import ./accesses { copy_range, set_and_get, write_and_read }
import ./remappings { remap }
import ./trial { Trial }

fn differing(trial: Trial, before: [Target?], after: [Target?]) -> List<Span> {
  addresses = List.filled_by(trial.model.size, address => address)
  addresses
    .split_where(address => before[address] == after[address])
    .filter(run => not run.is_empty())
    .map(run => trial.span(run))
}

fn compare(trial: Trial, targets: [Target?]) {
  addresses = List.filled_by(trial.model.size, address => address)
  for at, target in targets {
    expect trial.space.resolve(trial.base + at) == target
    expect trial.space.get(trial.base + at)
      == if target?.reads is some(:cell(cell)) { some(trial.model.values[cell]) } else { none }
  }

  for cell, value in trial.model.values {
    expect trial.space.array(cell.array)[cell.index] == value
    expect trial.space.addresses_of(cell).map(address => address - trial.base)
      == addresses.filter(at => targets[at]?.reads == Location.cell(cell))
  }

  for register in trial.model.registers {
    location = Location.register(register)
    expect trial.space.addresses_of_register(register).map(address => address - trial.base)
      == addresses.filter(at => targets[at]?.reads == location or targets[at]?.writes == location)
  }

  regions = addresses.chunks_by(address => targets[address]?.window).filter_map(run => {
    Target { window, is_read_only, .. } = try targets[run[0]]
    mapspace.Region { span: trial.span(run), window, is_read_only }
  })

  expect trial.space.regions() == regions
}

// The steps are drawn from a seed, since most have to fit the groups that earlier steps made.
fn run_trial(seed: u64, base: Int, size: Int, array_sizes: [Int], device_sizes: [Int] = []) {
  var trial = Trial.new(seed, base, size, array_sizes, device_sizes), before = trial.model.targets()
  for _ in 0..80 {
    changed = remap(edit trial) else []
    after = trial.model.targets()
    expect changed == differing(trial, before, after)
    for mode in Mode.all {
      set_and_get(edit trial, after, mode)
      write_and_read(edit trial, after, mode)
      copy_range(edit trial, after, mode)
    }

    compare(trial, after)
    before = after
  }
}

test "a space agrees with the model through remappings and writes" (seed: u64) {
  run_trial(seed, 0, 24, [8, 8])
}

test "spaces and arrays of other sizes agree with the model" (seed: u64, size: u8) {
  run_trial(seed, 0, size % 48, [0, 3, 8, 21])
}

test "addresses around 2^32 agree with the model" (seed: u64) {
  run_trial(seed, (1 << 32) - 6, 12, [13, 5])
}

test "the top of the largest space agrees with the model" (seed: u64) {
  run_trial(seed, Int.max_value() - 16, 16, [13, 5])
}

test "a space with devices agrees with the model" (seed: u64) {
  run_trial(seed, 0, 24, [8, 8], [8, 5])
}

test "devices at the top of the largest space agree with the model" (seed: u64) {
  run_trial(seed, Int.max_value() - 16, 16, [13], [0, 3, 13])
}
