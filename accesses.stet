// The calls that read, write and copy, each in its plain form and then its live one. An access
// that's refused calls nothing and changes nothing.
//
// A plain access never reaches a device, and refuses an address at which it would. A live one calls
// the user's code once for each address that goes to a device, in ascending order. A copy does so
// for its reads, and then for its writes.
//
// Even the live reads take `edit self`, so that the compiler refuses code that would use the space.
// The claims leave out what that code does, since it may well access another space. It may panic
// too, so the claim that the live accesses don't is in proved.stet.

part of mapspace

// Returns the value at an address, or none if it's unmapped or a device's.
pub fn Space.get(self, address: Int) -> T? {
  claim (result is not none) == (@resolve(address)?.reads is some(:cell(_)))
  claim identical(result, @value_at(address))
  claim FlatMap.find.calls.size <= 1
  claim never panics

  layer = try @flat.layer_at(address)
  :cell(cell) = layer.location(:reading, address) else return none
  @arrays[cell.array.index][cell.index]
}

// Returns the value at an address, or none if it's unmapped.
pub fn Space.get_live(edit self, address: Int, on_read: fn(Register) -> T) -> T? {
  claim (result is none) == (@resolve(address) is none)
  claim before read_device(at, register) {
    (old self).is_next_read(address, 1, at, register)
  } except [on_read]

  claim if result is some(value) {
    @has_read(address, [value])
  } else {
    read_device never called
  } except [on_read]

  claim identical(self, old self)
  claim FlatMap.find.calls.size <= 1 except [on_read]

  layer = try @flat.layer_at(address)
  match layer.location(:reading, address) {
    :cell(cell) => @arrays[cell.array.index][cell.index]
    :register(register) => read_device(address, register, on_read)
  }
}

pub fn Space.set(edit self, address: Int, take value: T) fails AccessError {
  claim succeeds == (old self).is_writable(address)
  claim if fails error { @flat.is_first_fault(error, :writing, :plain, address) }
  claim FlatMap.find.calls.size <= 1
  claim never panics
  claim if fails { identical(self, old self) }
  claim identical(self, Space { ..old self, arrays: @arrays })
  claim if succeeds {
    every cell: Cell {
      identical(
        @stored(cell),
        if @flat.cell_at(:writing, address) == cell {
          some(old value)
        } else {
          (old self).stored(cell)
        },
      )
    }
  }

  layer = @flat.layer_at(address) else fail :unmapped(address)
  if layer.is_read_only { fail :read_only(address) }
  :cell(cell) = layer.location(:writing, address) else fail :device(address)
  @arrays[cell.array.index][cell.index] = value
}

pub fn Space.set_live(edit self, address: Int, take value: T, on_write: fn(Register, T))
    fails AccessError {
  claim succeeds == (old @flat).allows(:writing, :live, address)
  claim if fails error { @flat.is_first_fault(error, :writing, :live, address) }
  claim if fails { identical(self, old self) and write_device never called } except [on_write]
  claim before write_device<T>(at, register, sent) {
    (old self).is_next_write(address, [old value], at, register, sent)
  } except [on_write]

  claim if succeeds {
    has_stored(@arrays, old self, address, [old value]) and @has_sent(address, 1)
  } except [on_write]

  claim identical(self, Space { ..old self, arrays: @arrays })
  claim FlatMap.find.calls.size <= 1 except [on_write]

  layer = @flat.layer_at(address) else fail :unmapped(address)
  if layer.is_read_only { fail :read_only(address) }
  match layer.location(:writing, address) {
    :cell(cell) => @arrays[cell.array.index][cell.index] = value
    :register(register) => write_device(address, register, value, on_write)
  }
}

// Returns the values at `count` addresses in a row.
pub fn Space.read(self, address: Int, count: Int) -> List<T> fails AccessError {
  require count >= 0
  claim succeeds == every at in address..address + count { @is_readable(at) }
  claim if fails error { @flat.is_first_fault(error, :reading, :plain, address) }
  claim if succeeds { result.size == count and @holds(address, result) }
  claim FlatMap.find.calls.size <= 1
  claim never panics

  pieces = @flat.divide(address, count, :reading, :plain)
  @read_pieces(pieces, address, count, no_read)
}

// Returns the values at `count` addresses in a row.
pub fn Space.read_live(edit self, address: Int, count: Int, on_read: fn(Register) -> T) -> List<T>
    fails AccessError {
  require count >= 0
  claim succeeds == every at in address..address + count { @is_mapped(at) }
  claim if fails error { @flat.is_first_fault(error, :reading, :live, address) }
  claim if fails { read_device never called } except [on_read]
  claim before read_device(at, register) {
    (old self).is_next_read(address, count, at, register)
  } except [on_read]

  claim if succeeds { result.size == count and @has_read(address, result) } except [on_read]
  claim identical(self, old self)
  claim FlatMap.find.calls.size <= 1 except [on_read]

  pieces = @flat.divide(address, count, :reading, :live)
  @read_pieces(pieces, address, count, on_read)
}

// Fills a buffer with the values from an address on. If that fails, the buffer is left alone.
pub fn Space.read_into(self, address: Int, edit buffer: [T]) fails AccessError {
  claim succeeds == every at in address..address + buffer.size { @is_readable(at) }
  claim if fails error { @flat.is_first_fault(error, :reading, :plain, address) }
  claim if succeeds { @holds(address, buffer) } else { identical(buffer, old buffer) }
  claim FlatMap.find.calls.size <= 1
  claim never panics

  pieces = @flat.divide(address, buffer.size, :reading, :plain)
  @read_pieces_into(pieces, address, edit buffer, no_read)
}

// Fills a buffer with the values from an address on. If that fails, the buffer is left alone.
pub fn Space.read_into_live(edit self, address: Int, edit buffer: [T], on_read: fn(Register) -> T)
    fails AccessError {
  claim succeeds == every at in address..address + buffer.size { @is_mapped(at) }
  claim if fails error { @flat.is_first_fault(error, :reading, :live, address) }
  claim if fails { identical(buffer, old buffer) and read_device never called } except [on_read]
  claim before read_device(at, register) {
    (old self).is_next_read(address, (old buffer).size, at, register)
  } except [on_read]

  claim if succeeds { @has_read(address, buffer) } except [on_read]
  claim identical(self, old self)
  claim FlatMap.find.calls.size <= 1 except [on_read]

  pieces = @flat.divide(address, buffer.size, :reading, :live)
  @read_pieces_into(pieces, address, edit buffer, on_read)
}

// Writes values from an address on, or fails and changes nothing. If two of the addresses are
// mirrors of one cell, it keeps the later value.
pub fn Space.write(edit self, address: Int, values: [T]) fails AccessError {
  claim succeeds == every at in address..address + values.size { (old self).is_writable(at) }
  claim if fails error { @flat.is_first_fault(error, :writing, :plain, address) }
  claim FlatMap.find.calls.size <= 1
  claim never panics
  claim if fails { identical(self, old self) }
  claim identical(self, Space { ..old self, arrays: @arrays })
  claim if succeeds { has_stored(@arrays, old self, address, values) }

  pieces = @flat.divide(address, values.size, :writing, :plain)
  write_pieces(edit @arrays, pieces, address, values, no_write, proof_only(self))
}

// Writes values from an address on, either all of them or none.
pub fn Space.write_live(edit self, address: Int, values: [T], on_write: fn(Register, T))
    fails AccessError {
  claim succeeds
    == every at in address..address + values.size { (old @flat).allows(:writing, :live, at) }
  claim if fails error { @flat.is_first_fault(error, :writing, :live, address) }
  claim if fails { identical(self, old self) and write_device never called } except [on_write]
  claim before write_device<T>(at, register, sent) {
    (old self).is_next_write(address, values, at, register, sent)
  } except [on_write]

  claim if succeeds {
    has_stored(@arrays, old self, address, values) and @has_sent(address, values.size)
  } except [on_write]

  claim identical(self, Space { ..old self, arrays: @arrays })
  claim FlatMap.find.calls.size <= 1 except [on_write]

  pieces = @flat.divide(address, values.size, :writing, :live)
  write_pieces(edit @arrays, pieces, address, values, on_write, proof_only(self))
}

// Reads `count` values from the source on, and then writes them from the destination on, so the two
// ranges may overlap. If either is refused, it changes nothing.
pub fn Space.copy(edit self, source: Int, destination: Int, count: Int) fails AccessError {
  require count >= 0
  claim succeeds == (old @flat).allows_copy(:plain, source, destination, count)
  claim if fails error {
    @flat.is_copy_fault(error, :plain, source, destination, count)
  }

  claim FlatMap.find.calls.size <= 2
  claim never panics
  claim if fails { identical(self, old self) }
  claim identical(self, Space { ..old self, arrays: @arrays })
  claim if succeeds {
    any earlier: List<T> {
      earlier.size == count
        and (old self).holds(source, earlier)
        and has_stored(@arrays, old self, destination, earlier)
    }
  }

  // The count may be more than memory holds, so both ranges are checked before anything is read.
  reads = @flat.divide(source, count, :reading, :plain)
  writes = @flat.divide(destination, count, :writing, :plain)
  values = @read_pieces(reads, source, count, no_read)
  write_pieces(edit @arrays, writes, destination, values, no_write, proof_only(self))
}

// Reads `count` values from the source on, and then writes them from the destination on. Two
// closures can't both edit one variable, so `devices` is lent to each in turn.
pub fn Space.copy_live<T: Copy + Owned, D: Any>(
  edit self,
  source: Int,
  destination: Int,
  count: Int,
  edit devices: D,
  on_read: fn(edit D, Register) -> T,
  on_write: fn(edit D, Register, T),
) fails AccessError {
  require count >= 0
  claim succeeds == (old @flat).allows_copy(:live, source, destination, count)
  claim if fails error {
    @flat.is_copy_fault(error, :live, source, destination, count)
  }

  claim if fails {
    identical(self, old self) and read_device never called and write_device never called
  } except [on_read, on_write]

  claim before read_device(at, register) {
    (old self).is_next_read(source, count, at, register) and write_device never called
  } except [on_read, on_write]

  claim before write_device<T>(at, register, sent) {
    any earlier: List<T> {
      earlier.size == count
        and (old self).has_read(source, earlier)
        and (old self).is_next_write(destination, earlier, at, register, sent)
    }
  } except [on_read, on_write]

  claim if succeeds {
    @has_sent(destination, count) and any earlier: List<T> {
      earlier.size == count
        and (old self).has_read(source, earlier)
        and has_stored(@arrays, old self, destination, earlier)
    }
  } except [on_read, on_write]

  claim identical(self, Space { ..old self, arrays: @arrays })
  claim FlatMap.find.calls.size <= 2 except [on_read, on_write]

  // Reading a device can change it, so both ranges are checked before anything is read.
  reads = @flat.divide(source, count, :reading, :live)
  writes = @flat.divide(destination, count, :writing, :live)
  values = @read_pieces(reads, source, count, from => on_read(edit devices, from))
  write_pieces(
    edit @arrays,
    writes,
    destination,
    values,
    (to, value) => on_write(edit devices, to, value),
    proof_only(self),
  )
}
