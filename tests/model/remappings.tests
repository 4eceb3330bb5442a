// Makes each remapping on both the space and the model, and checks that they refuse the same ones.

import mapspace { Group, Location, MapError, Space, Span, Window }
import ./draw
import ./model { Item, run_from }
import ./trial { Trial }

// This and the other remappings return what changed, or none if they were refused.
fn add_window(edit trial: Trial) -> List<Span>? {
  (parent, into) = draw.any_parent(edit trial)
  window = draw.any_window(edit trial, parent)
  faults = trial.model.window_faults(window, parent)
  real = Window { ..window, at: trial.real(window.at, parent) }
  mapped = trial.space.map(real, into) catch error {
    expect faults.has(error)
    return none
  }

  expect faults.is_empty()
  trial.model.add_window(mapped.window, window, parent)
  mapped.changed
}

fn add_windows(edit trial: Trial) -> List<Span>? {
  (parent, into) = draw.any_parent(edit trial)
  var windows = List<Window>()
  for _ in 0..trial.rng.below(8) { windows.push(draw.any_window(edit trial, parent)) }

  // Few batches would be accepted if they all kept their bad windows.
  if trial.rng.below(4) > 0 {
    windows.retain(window => trial.model.window_faults(window, parent).is_empty())
  }

  faults = windows.flat_map(window => trial.model.window_faults(window, parent))
  real = windows.map(window => Window { ..window, at: trial.real(window.at, parent) })
  mapped = trial.space.map_all(real, into) catch error {
    expect faults.has(error)
    return none
  }

  expect faults.is_empty() and mapped.windows.size == windows.size
  for i, window in windows { trial.model.add_window(mapped.windows[i], window, parent) }
  mapped.changed
}

fn add_group(edit trial: Trial) -> List<Span>? {
  (parent, into) = draw.any_parent(edit trial)
  (at, size, priority) = (
    draw.any_at(edit trial, parent),
    draw.any_count(edit trial, trial.model.size + 1),
    draw.any_priority(edit trial),
  )
  (is_read_only, is_enabled) = (trial.rng.below(8) == 0, trial.rng.below(8) > 0)
  group = Group { at: trial.real(at, parent), size, priority, is_read_only, is_enabled }
  faults = trial.model.place_faults(at, size, parent)
  id = trial.space.add_group(group, into) catch error {
    expect faults.has(error)
    return none
  }

  expect faults.is_empty()
  trial.model.items.push(Item {
    id: :group(id),
    parent,
    at,
    extent: size,
    priority,
    is_read_only,
    is_enabled,
  })

  List<Span>()
}

type Change = enable | disable | prioritize(i32) | protect(Bool) | move(Int) | unmap

fn apply(edit space: Space<Int>, id: any mapspace.Mapping, change: Change) -> List<Span> {
  match change {
    :enable => space.enable(id)
    :disable => space.disable(id)
    :prioritize(priority) => space.set_priority(id, priority)
    :protect(is_read_only) => space.set_read_only(id, is_read_only)
    :move(at) => space.move(id, at)
    :unmap => space.unmap(id)
  }
}

fn change_member(edit trial: Trial, index: Int) -> List<Span>? {
  item = trial.model.items[index]
  change: Change = match trial.rng.below(10) {
    0 | 1 => :enable
    2 => :disable
    3 | 4 => :prioritize(draw.any_priority(edit trial))
    5 => :protect(trial.rng.below(3) == 0)
    6 => :unmap
    else => {
      at = item.at + trial.rng.below(17) - 8
      :move(draw.within_reach(trial, at, item.parent))
    }
  }

  var faults: List<MapError> = if trial.model.exists(index) { [] } else { [:removed] }
  var real = change
  if change is :move(at) {
    faults += trial.model.place_faults(at, item.extent, item.parent)
    real = :move(trial.real(at, item.parent))
  }

  changed = match item.id {
    :window(id, _, _) => apply(edit trial.space, id, real)
    :group(id) => apply(edit trial.space, id, real)
  } catch error {
    expect faults.has(error)
    return none
  }

  expect faults.is_empty()
  edit changing = trial.model.items[index]
  match change {
    :enable => changing.is_enabled = true
    :disable => changing.is_enabled = false
    :prioritize(priority) => changing.priority = priority
    :protect(is_read_only) => changing.is_read_only = is_read_only
    :move(at) => changing.at = at
    :unmap => changing.is_removed = true
  }

  changed
}

fn switch_bank(edit trial: Trial, index: Int) -> List<Span>? {
  first: Location = if draw.any_register(edit trial) is some(register) {
    :register(register)
  } else {
    :cell(draw.any_cell(edit trial))
  }

  :window(id, shown, sent) = trial.model.items[index].id else return none
  var faults = trial.model.run_faults(first, shown.size)
  if not trial.model.exists(index) { faults.push(:removed) }
  changed = match first {
    :cell(cell) => trial.space.switch_bank(id, cell.array, cell.index)
    :register(register) => trial.space.switch_bank(id, register.device, register.index)
  } catch error {
    expect faults.has(error)
    return none
  }

  expect faults.is_empty()
  trial.model.items[index].id = :window(id, run_from(first, shown.size), sent)
  changed
}

pub fn remap(edit trial: Trial) -> List<Span>? {
  kind = trial.rng.below(11)
  if kind < 2 { return add_group(edit trial) }
  if kind < 3 { return add_windows(edit trial) }
  if kind < 6 or trial.model.items.is_empty() { return add_window(edit trial) }
  index = trial.rng.below(trial.model.items.size)
  if kind < 7 { switch_bank(edit trial, index) } else { change_member(edit trial, index) }
}
