// Carries out the bulk accesses that `divide` has accepted, a piece at a time. The plain and the
// live forms share these loops, and a plain one passes `no_read` or `no_write` for the user's code.

part of mapspace

// Reads into a new list.
fn Space.read_pieces(
  self,
  pieces: Pieces,
  address: Int,
  count: Int,
  on_read: fn(Register) -> T,
) -> List<T> {
  require pieces.address == address and pieces.end == address + count
  proved require identical(pieces.flat, @flat) and pieces.access == :reading
  claim before read_device(at, register) { @is_next_read(address, count, at, register) } except [
    on_read,
  ]

  claim result.size == count and @has_read(address, result) except [on_read]

  var values = List<T>()
  values.reserve(count)
  for piece in copy pieces {
    invariant _rest.address == address + values.size

    // The values so far are right, and no later address has been handed to the user's code.
    invariant @has_read(address, values)
      and every read_device(at) returned _ { at < address + values.size }

    spec before = values
    proof piece_exists(self, :reading, address + values.size, piece)
    Piece { source, index, size } = piece
    match source {
      :array(array) => values.extend(@arrays[array.index][index..index + size])
      :device(device) => for n in 0..size {
        invariant values.size == before.size + n

        // The outer loop's invariant holds after each register too.
        invariant @has_read(address, values)
          and every read_device(at) returned _ { at < address + values.size }

        values.push(
          read_device(address + values.size, Register { device, index: index + n }, on_read)
        )
      }
    }
  }

  values
}

// Reads into the caller's buffer.
fn Space.read_pieces_into(
  self,
  pieces: Pieces,
  address: Int,
  edit buffer: [T],
  on_read: fn(Register) -> T,
) {
  require pieces.address == address and pieces.end == address + buffer.size
  proved require identical(pieces.flat, @flat) and pieces.access == :reading
  claim before read_device(at, register) {
    @is_next_read(address, (old buffer).size, at, register)
  } except [on_read]

  claim @has_read(address, buffer) except [on_read]

  var done = 0
  for piece in copy pieces {
    invariant _rest.address == address + done and 0 <= done <= buffer.size
    invariant @has_read(address, buffer[..done])
      and every read_device(at) returned _ { at < address + done }

    proof piece_exists(self, :reading, address + done, piece)
    Piece { source, index, size } = piece
    match source {
      :array(array) =>
        copy_cells(@arrays[array.index][index..index + size], edit buffer[done..][..size])
      :device(device) => for n in 0..size {
        invariant @has_read(address, buffer[..done + n])
          and every read_device(at) returned _ { at < address + done + n }

        buffer[done + n] =
          read_device(address + done + n, Register { device, index: index + n }, on_read)
      }
    }

    done += size
  }
}

// The pieces borrow the space's flat map, so this takes just its arrays. The space as it was is
// there for the claims to read.
fn write_pieces<T: Copy + Owned>(
  edit arrays: List<List<T>>,
  pieces: Pieces,
  address: Int,
  values: [T],
  on_write: fn(Register, T),
  space: ProofOnly<Space<T>>,
) {
  require pieces.address == address and pieces.end == address + values.size
  proved require identical(pieces.flat, space.flat) and pieces.access == :writing
  proved require identical(arrays, space.arrays)
  claim before write_device<T>(at, register, sent) {
    space.is_next_write(address, values, at, register, sent)
  } except [on_write]

  claim has_stored(arrays, space, address, values) and space.has_sent(address, values.size) except [
    on_write,
  ]

  claim arrays.size == old arrays.size
    and every i, cells in arrays { cells.size == (old arrays)[i].size }

  var done = 0
  for piece in copy pieces {
    invariant _rest.address == address + done and 0 <= done <= values.size

    // No array changes its size, so the later pieces still exist.
    invariant arrays.size == old arrays.size
      and every i, cells in arrays { cells.size == (old arrays)[i].size }

    // The cells are as if the values so far had been written one at a time.
    invariant has_stored(arrays, space, address, values[..done])

    invariant space.has_sent(address, done)
      and every write_device(at) returned _ { at < address + done }

    prove every cell: Cell {
      identical(
        space.stored_after(address, values[..done + piece.size], cell),
        if piece.source == :array(cell.array)
            and piece.index <= cell.index < piece.index + piece.size {
          some(values[done + cell.index - piece.index])
        } else {
          space.stored_after(address, values[..done], cell)
        },
      )
    } by {
      write_piece(space, address, values, done, piece, piece.size, cell)
    }

    proof piece_exists(space, :writing, address + done, piece)
    Piece { source, index, size } = piece
    match source {
      :array(array) =>
        copy_cells(values[done..][..size], edit arrays[array.index][index..index + size])
      :device(device) => for n in 0..size {
        invariant space.has_sent(address, done + n)
          and every write_device(at) returned _ { at < address + done + n }

        write_device(
          address + done + n,
          Register { device, index: index + n },
          values[done + n],
          on_write,
        )
      }
    }

    done += size
  }
}

fn copy_cells<T: Copy + Owned>(source: [T], edit destination: [T]) {
  require source.size == destination.size
  claim identical(destination, source)

  for i, value in source { destination[i] = value }
}

// These stand for the user's code in a plain access, which is proved never to call them. They and
// the two below are inline, so that a plain access's loop loses its branch for devices.

inline fn no_read<T: Copy + Owned>(_register: Register) -> T {
  // With a bare `panic`, Stet refuses to try the loops' claims about the calls that have returned.
  answer: T? = none
  answer else panic("divide refuses a plain access to a device")
}

inline fn no_write<T: Copy + Owned>(register: Register, _value: T) { _ = no_read<T>(register) }

// A claim can't name the calls of a closure, so the user's code is only ever called through these.
// The address is there for the claims to read.

inline fn read_device<T: Copy + Owned>(
  _address: Int,
  register: Register,
  on_read: fn(Register) -> T,
) -> T {
  on_read(register)
}

inline fn write_device<T: Copy + Owned>(
  _address: Int,
  register: Register,
  value: T,
  on_write: fn(Register, T),
) {
  on_write(register, value)
}
