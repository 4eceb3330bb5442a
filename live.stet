// The live accesses, which call the user's code once for each address that goes to a device, in
// ascending order. A copy does so for its reads, and then for its writes. An access that's refused
// calls nothing and changes nothing.
//
// Even the reads take `edit self`, so that the compiler refuses code that would use the space. The
// claims leave out what that code does, since it may well access another space. It may panic too,
// so the claim that these don't is in proved.stet.

part of mapspace

// Returns the value at an address, or none if it's unmapped.
pub fn Space.get_live(edit self, address: Int, on_read: fn(Register) -> T) -> T? {
  claim (result is none) == (@resolve(address) is none)
  claim before read_device(at, register) {
    (old self).is_next_read(address, 1, at, register)
  } except [on_read]

  claim if result is some(value) {
    @has_read(address, [value])
  } else {
    read_device never called
  } except [on_read]

  claim identical(self, old self)
  claim FlatMap.find.calls.size <= 1 except [on_read]

  layer = try @flat.layer_at(address)
  match layer.location(:reading, address) {
    :cell(cell) => @arrays[cell.array.index][cell.index]
    :register(register) => read_device(address, register, on_read)
  }
}

pub fn Space.set_live(edit self, address: Int, take value: T, on_write: fn(Register, T))
    fails AccessError {
  claim succeeds == (old @flat).allows(:writing, :live, address)
  claim if fails error { @flat.is_first_fault(error, :writing, :live, address) }
  claim if fails { identical(self, old self) and write_device never called } except [on_write]
  claim before write_device<T>(at, register, sent) {
    (old self).is_next_write(address, [old value], at, register, sent)
  } except [on_write]

  claim if succeeds {
    has_stored(@arrays, old self, address, [old value]) and @has_sent(address, 1)
  } except [on_write]

  claim identical(self, Space { ..old self, arrays: @arrays })
  claim FlatMap.find.calls.size <= 1 except [on_write]

  layer = @flat.layer_at(address) else fail :unmapped(address)
  if layer.is_read_only { fail :read_only(address) }
  match layer.location(:writing, address) {
    :cell(cell) => @arrays[cell.array.index][cell.index] = value
    :register(register) => write_device(address, register, value, on_write)
  }
}

// Returns the values at `count` addresses in a row.
pub fn Space.read_live(edit self, address: Int, count: Int, on_read: fn(Register) -> T) -> List<T>
    fails AccessError {
  require count >= 0
  claim succeeds == every at in address..address + count { @is_mapped(at) }
  claim if fails error { @flat.is_first_fault(error, :reading, :live, address) }
  claim if fails { read_device never called } except [on_read]
  claim before read_device(at, register) {
    (old self).is_next_read(address, count, at, register)
  } except [on_read]

  claim if succeeds { result.size == count and @has_read(address, result) } except [on_read]
  claim identical(self, old self)
  claim FlatMap.find.calls.size <= 1 except [on_read]

  pieces = @flat.divide(address, count, :reading, :live)
  @read_pieces(pieces, address, count, on_read)
}

// Does a live read that `divide` has accepted.
fn Space.read_pieces(
  self,
  pieces: Pieces,
  address: Int,
  count: Int,
  on_read: fn(Register) -> T,
) -> List<T> {
  require pieces.address == address and pieces.end == address + count
  proved require identical(pieces.flat, @flat) and pieces.access == :reading
  claim before read_device(at, register) { @is_next_read(address, count, at, register) } except [
    on_read,
  ]

  claim result.size == count and @has_read(address, result) except [on_read]

  var values = List<T>()
  values.reserve(count)
  for piece in copy pieces {
    invariant _rest.address == address + values.size

    // The values so far are right, and no later address has been handed to the user's code.
    invariant @has_read(address, values)
      and every read_device(at) returned _ { at < address + values.size }

    spec before = values
    proof piece_exists(self, :reading, address + values.size, piece)
    Piece { source, index, size } = piece
    match source {
      :array(array) => values.extend(@arrays[array.index][index..index + size])
      :device(device) => for n in 0..size {
        invariant values.size == before.size + n
        invariant @has_read(address, values)
          and every read_device(at) returned _ { at < address + values.size }

        values.push(
          read_device(address + values.size, Register { device, index: index + n }, on_read)
        )
      }
    }
  }

  values
}

// Fills a buffer with the values from an address on. If that fails, the buffer is left alone.
pub fn Space.read_into_live(edit self, address: Int, edit buffer: [T], on_read: fn(Register) -> T)
    fails AccessError {
  claim succeeds == every at in address..address + buffer.size { @is_mapped(at) }
  claim if fails error { @flat.is_first_fault(error, :reading, :live, address) }
  claim if fails { identical(buffer, old buffer) and read_device never called } except [on_read]
  claim before read_device(at, register) {
    (old self).is_next_read(address, (old buffer).size, at, register)
  } except [on_read]

  claim if succeeds { @has_read(address, buffer) } except [on_read]
  claim identical(self, old self)
  claim FlatMap.find.calls.size <= 1 except [on_read]

  var done = 0
  for piece in @flat.divide(address, buffer.size, :reading, :live) {
    invariant _rest.address == address + done and 0 <= done <= buffer.size
    invariant @has_read(address, buffer[..done])
      and every read_device(at) returned _ { at < address + done }

    proof piece_exists(self, :reading, address + done, piece)
    Piece { source, index, size } = piece
    match source {
      :array(array) =>
        copy_cells(@arrays[array.index][index..index + size], edit buffer[done..done + size])
      :device(device) => for n in 0..size {
        invariant @has_read(address, buffer[..done + n])
          and every read_device(at) returned _ { at < address + done + n }

        buffer[done + n] =
          read_device(address + done + n, Register { device, index: index + n }, on_read)
      }
    }

    done += size
  }
}

// Writes values from an address on, either all of them or none.
pub fn Space.write_live(edit self, address: Int, values: [T], on_write: fn(Register, T))
    fails AccessError {
  claim succeeds
    == every at in address..address + values.size { (old @flat).allows(:writing, :live, at) }
  claim if fails error { @flat.is_first_fault(error, :writing, :live, address) }
  claim if fails { identical(self, old self) and write_device never called } except [on_write]
  claim before write_device<T>(at, register, sent) {
    (old self).is_next_write(address, values, at, register, sent)
  } except [on_write]

  claim if succeeds {
    has_stored(@arrays, old self, address, values) and @has_sent(address, values.size)
  } except [on_write]

  claim identical(self, Space { ..old self, arrays: @arrays })
  claim FlatMap.find.calls.size <= 1 except [on_write]

  pieces = @flat.divide(address, values.size, :writing, :live)
  write_pieces(edit @arrays, pieces, address, values, on_write, proof_only(self))
}

// Does a live write that `divide` has accepted. The pieces borrow the space's flat map, so this
// takes just its arrays. The space as it was is there for the claims to read.
fn write_pieces<T: Copy + Owned>(
  edit arrays: List<List<T>>,
  pieces: Pieces,
  address: Int,
  values: [T],
  on_write: fn(Register, T),
  space: ProofOnly<Space<T>>,
) {
  require pieces.address == address and pieces.end == address + values.size
  proved require identical(pieces.flat, space.flat) and pieces.access == :writing
  proved require identical(arrays, space.arrays)
  claim before write_device<T>(at, register, sent) {
    space.is_next_write(address, values, at, register, sent)
  } except [on_write]

  claim has_stored(arrays, space, address, values) and space.has_sent(address, values.size) except [
    on_write,
  ]

  claim arrays.size == old arrays.size
    and every i, cells in arrays { cells.size == (old arrays)[i].size }

  var done = 0
  for piece in copy pieces {
    invariant _rest.address == address + done and 0 <= done <= values.size

    // No array changes its size, so the later pieces still exist.
    invariant arrays.size == old arrays.size
      and every i, cells in arrays { cells.size == (old arrays)[i].size }

    // The cells are as if the values so far had been written one at a time.
    invariant has_stored(arrays, space, address, values[..done])

    invariant space.has_sent(address, done)
      and every write_device(at) returned _ { at < address + done }

    prove every cell: Cell {
      identical(
        space.stored_after(address, values[..done + piece.size], cell),
        if piece.source == :array(cell.array)
            and piece.index <= cell.index < piece.index + piece.size {
          some(values[done + cell.index - piece.index])
        } else {
          space.stored_after(address, values[..done], cell)
        },
      )
    } by {
      write_piece(space, address, values, done, piece, piece.size, cell)
    }

    proof piece_exists(space, :writing, address + done, piece)
    Piece { source, index, size } = piece
    match source {
      :array(array) =>
        copy_cells(values[done..done + size], edit arrays[array.index][index..index + size])
      :device(device) => for n in 0..size {
        invariant space.has_sent(address, done + n)
          and every write_device(at) returned _ { at < address + done + n }

        write_device(
          address + done + n,
          Register { device, index: index + n },
          values[done + n],
          on_write,
        )
      }
    }

    done += size
  }
}

// Reads `count` values from the source on, and then writes them from the destination on. Two
// closures can't both edit one variable, so `devices` is lent to each in turn.
pub fn Space.copy_live<T: Copy + Owned, D: Any>(
  edit self,
  source: Int,
  destination: Int,
  count: Int,
  edit devices: D,
  on_read: fn(edit D, Register) -> T,
  on_write: fn(edit D, Register, T),
) fails AccessError {
  require count >= 0
  claim succeeds == (old @flat).allows_copy(:live, source, destination, count)
  claim if fails error {
    @flat.is_copy_fault(error, :live, source, destination, count)
  }

  claim if fails {
    identical(self, old self) and read_device never called and write_device never called
  } except [on_read, on_write]

  claim before read_device(at, register) {
    (old self).is_next_read(source, count, at, register) and write_device never called
  } except [on_read, on_write]

  claim before write_device<T>(at, register, sent) {
    any earlier: List<T> {
      earlier.size == count
        and (old self).has_read(source, earlier)
        and (old self).is_next_write(destination, earlier, at, register, sent)
    }
  } except [on_read, on_write]

  claim if succeeds {
    @has_sent(destination, count) and any earlier: List<T> {
      earlier.size == count
        and (old self).has_read(source, earlier)
        and has_stored(@arrays, old self, destination, earlier)
    }
  } except [on_read, on_write]

  claim identical(self, Space { ..old self, arrays: @arrays })
  claim FlatMap.find.calls.size <= 2 except [on_read, on_write]

  // Reading a device can change it, so both ranges are checked before anything is read.
  reads = @flat.divide(source, count, :reading, :live)
  writes = @flat.divide(destination, count, :writing, :live)
  values = @read_pieces(reads, source, count, from => on_read(edit devices, from))
  write_pieces(
    edit @arrays,
    writes,
    destination,
    values,
    (to, value) => on_write(edit devices, to, value),
    proof_only(self),
  )
}

// A claim can't name the calls of a closure, so the user's code is only ever called through these.
// The address is there for the claims to read.

fn read_device<T: Copy + Owned>(
  _address: Int,
  register: Register,
  on_read: fn(Register) -> T,
) -> T {
  on_read(register)
}

fn write_device<T: Copy + Owned>(
  _address: Int,
  register: Register,
  value: T,
  on_write: fn(Register, T),
) {
  on_write(register, value)
}

// The claims above are written in terms of these definitions, which are never compiled.

// Whether an address is the next that a read of `count` addresses may hand to a device. It has to
// go to that register, and be higher than every address that was handed over before.
spec fn Space.is_next_read(self, start: Int, count: Int, at: Int, register: Register) -> Bool {
  start <= at < start + count
    and @flat.location_at(:reading, at) == some(:register(register))
    and every read_device(earlier) returned _ { earlier < at }
}

// The same for a write, which also has to hand over that address's value.
spec fn Space.is_next_write(
  self,
  start: Int,
  values: [T],
  at: Int,
  register: Register,
  value: T,
) -> Bool {
  start <= at < start + values.size
    and @flat.location_at(:writing, at) == some(:register(register))
    and identical(value, values[at - start])
    and every write_device(earlier) returned _ { earlier < at }
}

// Whether each value came from its address's cell, or else from the user's code.
spec fn Space.has_read(self, start: Int, values: [T]) -> Bool {
  every at in start..start + values.size {
    if @flat.cell_at(:reading, at) is some(cell) {
      identical(@stored(cell), some(values[at - start]))
    } else {
      any read_device<T>(asked) returned answer {
        asked == at and identical(answer, values[at - start])
      }
    }
  }
}

// Whether each of `count` addresses goes to a cell, or has been handed to the user's code.
spec fn Space.has_sent(self, start: Int, count: Int) -> Bool {
  every at in start..start + count {
    @flat.cell_at(:writing, at) is not none or write_device(at) called
  }
}

// Whether the cells are as if the values had been written one at a time.
spec fn has_stored<T: Copy + Owned>(
  arrays: [List<T>],
  before: Space<T>,
  start: Int,
  values: [T],
) -> Bool {
  every cell: Cell {
    identical(stored_in(arrays, cell), before.stored_after(start, values, cell))
  }
}
