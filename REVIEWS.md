# Reviews

## 2027-01-09, at fee759a

### Bug: a program whose own claim uses `resolve` or `get` may not be releasable
**Input.** A new program (`stet new . tool empty`) that has only added the package, with this main:

```stet
import local/mapspace { Space, Window }

fn poke(edit bus: Space<u8>, at: Int) {
  claim if succeeds { bus.resolve(at) is not none }

  bus.set(at, 1)
}

fn main() {
  var bus = Space<u8>.new(16)
  bus.map(Window { array: bus.add_array([0]), at: 0, size: 1 })
  poke(edit bus, 0)
}
```

**The right answer.** It's proved and released. The claim is true, and README.md says that adding the package is all that a program needs. By rule 12 of NOTES.md, that holds "whichever calls it makes", and "no claim of the package's stops it".

**What it did.** `stet prove` exits with 3, also with `--thorough`, and `stet release` builds nothing. The message doesn't name the claim that's in the way:

```
src/main.stet:4: not proved: the prover wasn't run on it, because it assumes a claim that isn't confirmed
```

- With a needless `_ = bus.resolve(0)` at the end of main, the same program is proved and released. It's also proved against a scratch copy of the package with one of the package's own proof clauses loosened, so the user's claim isn't at fault.
- It fails in the same way with cells of Int, and with `claim every a: Int { bus.resolve(a) == (old bus).resolve(a) }` over `set`, `write`, `copy` or any of the six live accesses.
- So does `claim if fails { bus.get(at) == (old bus).get(at) }` over `bus.write(at, [1])` or `bus.copy(at, 1, 1)`. The `write` one is proved once main calls `get`.

### For the owner to decide
README.md names both of these gaps, and earlier tickets accepted them, so they aren't counted as bugs.
- **A plain copy that should be refused can end the program.** Map one cell at 0 with 2^40 repeats. `copy(0, -1, 1 << 40)` then runs out of memory and exits with 102, where `copy_live` fails with "address -1 is unmapped". That matters if a simulated program chooses the count. A `read` has `read_into` as a safe form, but a plain copy has none.
- **Another space's id acts on the wrong window, with no error.** With one window in each of two spaces, `video.unmap(cpu_window)` removed video's own.

### What else was tried, with no bug found
- About 685,000 steps in 2,000 spaces, in a released program, against a separate model in Python. They covered every call, ties, nested groups, large batches, copies that overlap through mirrors and devices, refusals, and addresses, counts and registers at both ends of an Int. Every answer matched.
- A million windows that all tie, nest or lie apart, groups nested a million deep, and 200,000 groups loaded as the README advises. No remapping took much over a second.
- Releasing the README's three examples, a simulator with saved states, device code that prints, recurses or uses other spaces, and every call on seven more types of cell. A program under `must not panic` can't remap and be released, which fits what the README says isn't proved.
- Thirteen deliberate slips, in scratch copies. The proofs stopped ten. The other three dropped a call of the user's device code or gave it the wrong register, and only the tests caught those. `stet prove -v` calls the claims of six plain accesses "weak", but the proofs stopped a broken version of each.
