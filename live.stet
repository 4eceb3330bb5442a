// The live accesses, which call the user's code once for each address that goes to a device, in
// ascending order. One that's refused calls nothing and changes nothing.
//
// Even the reads take `edit self`, so that the compiler refuses code that would use the space.

part of mapspace

// Returns the value at an address, or none if it's unmapped.
pub fn Space.get_live(edit self, address: Int, on_read: fn(Register) -> T) -> T? {
  layer = try @flat.layer_at(address)
  match layer.location(:reading, address) {
    :cell(cell) => @arrays[cell.array.index][cell.index]
    :register(register) => on_read(register)
  }
}

pub fn Space.set_live(edit self, address: Int, take value: T, on_write: fn(Register, T))
    fails AccessError {
  layer = @flat.layer_at(address) else fail :unmapped(address)
  if layer.is_read_only { fail :read_only(address) }
  match layer.location(:writing, address) {
    :cell(cell) => @arrays[cell.array.index][cell.index] = value
    :register(register) => on_write(register, value)
  }
}

// Returns the values at `count` addresses in a row.
pub fn Space.read_live(edit self, address: Int, count: Int, on_read: fn(Register) -> T) -> List<T>
    fails AccessError {
  require count >= 0

  pieces = @flat.divide(address, count, :reading, :live)
  var values = List<T>()
  values.reserve(count)
  for piece in pieces {
    Piece { source, index, size } = piece
    match source {
      :array(array) => values.extend(@arrays[array.index][index..index + size])
      :device(device) => for n in 0..size {
        values.push(on_read(Register { device, index: index + n }))
      }
    }
  }

  values
}

// Fills a buffer with the values from an address on. If that fails, the buffer is left alone.
pub fn Space.read_into_live(edit self, address: Int, edit buffer: [T], on_read: fn(Register) -> T)
    fails AccessError {
  var done = 0
  for piece in @flat.divide(address, buffer.size, :reading, :live) {
    Piece { source, index, size } = piece
    match source {
      :array(array) =>
        copy_cells(@arrays[array.index][index..index + size], edit buffer[done..done + size])
      :device(device) => for n in 0..size {
        buffer[done + n] = on_read(Register { device, index: index + n })
      }
    }

    done += size
  }
}

// Writes values from an address on, either all of them or none.
pub fn Space.write_live(edit self, address: Int, values: [T], on_write: fn(Register, T))
    fails AccessError {
  var done = 0
  for piece in @flat.divide(address, values.size, :writing, :live) {
    Piece { source, index, size } = piece
    match source {
      :array(array) =>
        copy_cells(values[done..done + size], edit @arrays[array.index][index..index + size])
      :device(device) => for n in 0..size {
        on_write(Register { device, index: index + n }, values[done + n])
      }
    }

    done += size
  }
}
