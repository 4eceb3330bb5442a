# Reviews

## 2027-01-09, at fee759a

### Bug: a program whose own claim uses `resolve` or `get` may not be releasable
**Input.** A new program (`stet new . tool empty`) that has only added the package, with this main:

```stet
import local/mapspace { Space, Window }

fn poke(edit bus: Space<u8>, at: Int) {
  claim if succeeds { bus.resolve(at) is not none }

  bus.set(at, 1)
}

fn main() {
  var bus = Space<u8>.new(16)
  bus.map(Window { array: bus.add_array([0]), at: 0, size: 1 })
  poke(edit bus, 0)
}
```

**The right answer.** It's proved and released. The claim is true, and README.md says that adding the package is all that a program needs. By rule 12 of NOTES.md, that holds "whichever calls it makes", and "no claim of the package's stops it".

**What it did.** `stet prove` exits with 3, also with `--thorough`, and `stet release` builds nothing. The message doesn't name the claim that's in the way:

```
src/main.stet:4: not proved: the prover wasn't run on it, because it assumes a claim that isn't confirmed
```

- With a needless `_ = bus.resolve(0)` at the end of main, the same program is proved and released. It's also proved against a scratch copy of the package with one of the package's own proof clauses loosened, so the user's claim isn't at fault.
- It fails in the same way with cells of Int, and with `claim every a: Int { bus.resolve(a) == (old bus).resolve(a) }` over `set`, `write`, `copy` or any of the six live accesses.
- So does `claim if fails { bus.get(at) == (old bus).get(at) }` over `bus.write(at, [1])` or `bus.copy(at, 1, 1)`. The `write` one is proved once main calls `get`.

### For the owner to decide
README.md names both of these gaps, and earlier tickets accepted them, so they aren't counted as bugs.
- **A plain copy that should be refused can end the program.** Map one cell at 0 with 2^40 repeats. `copy(0, -1, 1 << 40)` then runs out of memory and exits with 102, where `copy_live` fails with "address -1 is unmapped". That matters if a simulated program chooses the count. A `read` has `read_into` as a safe form, but a plain copy has none.
- **Another space's id acts on the wrong window, with no error.** With one window in each of two spaces, `video.unmap(cpu_window)` removed video's own.

### What else was tried, with no bug found
- About 685,000 steps in 2,000 spaces, in a released program, against a separate model in Python. They covered every call, ties, nested groups, large batches, copies that overlap through mirrors and devices, refusals, and addresses, counts and registers at both ends of an Int. Every answer matched.
- A million windows that all tie, nest or lie apart, groups nested a million deep, and 200,000 groups loaded as the README advises. No remapping took much over a second.
- Releasing the README's three examples, a simulator with saved states, device code that prints, recurses or uses other spaces, and every call on seven more types of cell. A program under `must not panic` can't remap and be released, which fits what the README says isn't proved.
- Thirteen deliberate slips, in scratch copies. The proofs stopped ten. The other three dropped a call of the user's device code or gave it the wrong register, and only the tests caught those. `stet prove -v` calls the claims of six plain accesses "weak", but the proofs stopped a broken version of each.

## 2027-01-09, at f5980ab
This review looked where the one above didn't. The code hasn't changed since, so that one's bug is still open.

### Bug: loading groups as the README advises takes minutes if the space already has many windows
**Input.** README.md says, "To load many groups, add them inside a disabled group, and enable that last." This released program does so twice, each time with 2,000 patch sets for a 100 MB image:

```stet
import local/mapspace { ArrayId, Group, Space, Window }

// Loads groups of 100 one-byte patches that lie far apart.
fn load(edit space: Space<u8>, array: ArrayId, first: Int) {
  started = Clock.monotonic()
  outer = space.add_group(Group { at: 0, size: 100_000_000, is_enabled: false })
  for n in first..first + 2000 {
    group = space.add_group(Group { at: 0, size: 100_000_000 }, into: outer)
    space.map_all(
      List.filled_by(100, i => Window { array, at: i * 1_000_000 + 2 * n, size: 1 }),
      into: group,
    )
  }

  space.enable(outer)
  Console.print("{Clock.monotonic() - started}")
}

fn main() {
  var space = Space<u8>.new(100_000_000)
  array = space.add_array([1])
  load(edit space, array, 0)
  load(edit space, array, 2000)
}
```

**The right answer.** The second load takes about a second at most. All 4,000 groups take 0.6 s as one load, and no call before `enable` affects any address. The README does say that a remapping looks through all the windows, but it gives this as the way around that, and doesn't say that the space has to be nearly empty.

**What it did.** The first load took 0.19 s, and the second took **382 s**. Other programs shared the machine, but two more shapes show the same:
- 100,000 groups of 4 addresses, each given one window by `map`, took 0.12 s. A second 100,000, at other addresses and inside a new disabled group that spans the space, took **249 s**.
- 500 groups of 100 patches took 0.06 s in an empty space, and 27 s after one `map_all` of 100,000 windows.

### For the owner to decide
Neither of these breaks a rule, so they aren't counted as bugs.
- **A user's test with a generated `GroupId` panics inside the package.** In `test "any group" (id: GroupId, at: Int)`, `space.move(id, at)` stops with "the top group's id is never handed out", for serial 0, and so the release fails. I found no way to get that id outside a test.
- **A Python library built on the package can't pass on its errors.** `stet release --lib python` refuses an `export fn` that fails with `mapspace.AccessError` or `mapspace.MapError`, as a type "in a private module". The same library builds for JavaScript and Wasm.

### What else was tried, with no bug found
- The package's 77 tests as JavaScript and as Wasm, a released program that reaches it through another package, and `stet prove deps` in a program that adds it.
- Releasing and running programs with a space as a constant, in a `Frozen`, in a record with a claim, behind a port that eight tasks share, and under `must only panic explicitly`. Others used ids as keys, or had their own helpers for any `Mapping` or `Bank`.
- Cells that are empty records, ranged numbers, records with claims or other spaces. A cell or a device's answer that is `none` isn't mistaken for an unmapped address.
- Users' claims about `is_mapped`, `is_readable`, `is_writable`, `holds`, `stored`, `can_map`, `is_remapping_of` and `regions`, and a `require` that uses `resolve`. All were released.
- Editing through `array(id)` after saving a copy, which stayed as it was. The compiler refuses a `write` of a space's own array unless it's copied.
- 20 million rounds of mapping and unmapping, which didn't slow down or leave borders behind, and copies of 2^28 cells to and from a window of one cell.
- Reads of 2^56 to 2^63 - 1 mapped cells. They end the program with 102, as the README warns of a huge read.
