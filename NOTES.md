# Notes

## Open questions
- **How do a group's priority and a window's combine?** SPEC.md says that the highest-priority
  *window* wins, so a group doesn't shield its windows from those outside it. A group's priority is
  added to each of its windows', as its address is. (QEMU instead compares only siblings.)
- **Who wins a tie?** The window that was mapped last, as a later patch covers an earlier one.
- **Is 2^63 - 1 addresses enough?** An address is an Int from 0 up, so a simulator of a full 64-bit
  space needs one Space for each half.
- **Should a space refuse another space's id?** Today it can't tell, so with a CPU's space and a video
  chip's, `video.unmap(cpu_window)` may remove one of video's own windows. An id made after a copy
  was saved is just as foreign once that's restored. A tag that the caller gives `Space.new` would
  catch the first mistake, but changes that call.
- **Should `read` have a limit?** A read of more mapped cells than fit in memory ends the program, and
  mirrors make such a range cheap to map. `read_into` is safe for a count that isn't trusted.
- **Should `map_all` of no windows refuse a removed group?** It succeeds, as an empty access does.
- **Must remapping be fast among very many windows?** Each one looks through them all, so 100,000
  calls of `map` take 13 s, and giving each patch a group takes over a minute. Among that many,
  disabling a nearly empty group that spans the space takes 40 ms. README.md says how to load them
  quickly. An index of the windows would help, but would add work to a small machine's remappings.

## Rules that must always hold
1. Each address resolves to the highest-priority enabled window that covers it, or is reported as
   unmapped.
2. A write through one mirror is visible through all the others, and changes no other cell.
3. A write that meets a read-only or unmapped address changes nothing.
4. A bulk read or write does what single ones would do, address by address.
5. A remapping lists every address that now resolves differently, and no others.
6. The addresses listed for a cell are exactly those that reach it.
7. A remapping that's refused changes nothing, and no remapping changes what's stored.
8. A remapping that's valid is accepted, and changes only the window or group that it names.
9. Every window's cells are inside its array, so no access panics halfway.
10. An access takes one binary search, however many windows there are.

## Other rules
- A read-only window refuses a write. It doesn't pass it to a writable window below.
- Only the window is read-only, so its cells still change through a writable mirror.
- A bulk access of no cells succeeds at any address. One that runs past the end of the space doesn't
  wrap around: the addresses there are unmapped, as are negative ones.
- A window or a group that sticks out of its array, its group or the space is refused, not clipped.
  One of size 0, or with 0 repeats, is accepted and covers nothing.
- If there are several reasons to refuse a remapping, its `MapError` may be any one of them.
- Only windows repeat. To mirror a group, or to leave gaps between mirrors, map the cells again.
- Moving, enabling or switching a window doesn't change its place in a tie.
- An address counts as affected if another window now wins it, even one that shows the same cell.
- The id of a removed window or group, or of anything that the group held, is never used again, and
  a remapping of it fails with `:removed`.
- An array keeps its size, and stays for as long as the space does.
