# Reviews

## 2027-01-09, at 7a6dea7
No bug was found in the package.

### What was tried
All of it went through a built program that imports the package by `stet add`.
- 220,000 random joins, splices, edits, lookups and damaged messages were compared with a new model that shares no code with the project. They mixed both byte orders, every type, values 58 to 64 deep, descriptors, edits inside edits, and changes to fields beside a new kind, flags and serial. The bytes, the signatures and what was refused all agreed, as did the edit and the reason that a refusal names. The counts weren't compared.
- Each spliced message among those was given to libdbus 1.14, which objected only that no files came with it.
- The limits: a 64 MiB array that a move or an edit would grow, messages of 128 MiB and one byte more, and a header of 8 million fields.
- Times: 500,000 edits in one dictionary or at one place, a million joins onto one buffer, and a lookup and an edit 60 levels down. None grew faster than its input.
- README.md's four examples.

### For the owner to decide
Each of these was seen. None breaks a rule in SPEC.md or NOTES.md, but each could hurt a user. The worst is first.
1. **A stranger's message can be forwarded that its receiver calls corrupt.** A signal with the path `/org/freedesktop/DBus/Local` or the interface `org.freedesktop.DBus.Local` is parsed, and spliced with `:remove_unknown` and a sender. D-Bus reserves both names, and libdbus and GDBus both refuse the result. libdbus says "Message is corrupted (Uses local path)". It also refuses a field 10 of the type `u`, which is kept unless `:remove_unknown` is given. Neither README.md nor NOTES.md tells a broker to look for these. Should they be refused?
2. **Going down by `inside()` can take minutes.** Take 30 nested `av`s around 64 MiB of empty arrays, of the type `aaa(` with 250 `y`s and `)`. Sixty calls of `inside()` took 474 s, where parsing took 8 s at most, and parsing with a `lookup` of the same depth took 5 s. README.md warns of it, but only under "Speed". Is a warning enough?
3. **A body that's kept can name a file that didn't come.** A call with the body `h` 5 and no `unix_fds` is forwarded as it is. `:remove(:unix_fds)` also succeeds on a call whose body is `h` 0, so a splice can turn a sound message into such a one. NOTES.md allows both. Should the second be refused?
4. **A descriptor from another message can stand for the wrong file.** Take a call with `unix_fds` 1 and the body `h` 0. Another message's `h` 0 is accepted as its new body, and as its field 20 beside the body that's kept. Either way it now names this call's file. README.md says that a wrong number in range gets through. Should a kept body count as a part that holds a descriptor?
5. **What was meant to be hidden can be left in.** README.md's `hide_address` is said to drop when a device was last seen, but for a device with `Seen` and no `Address` it returns the reply unchanged, with `Seen` in it. Callers will copy that example. And as README.md says, removing the key `seen` where there's only `Seen` succeeds and removes nothing.
6. **Edits can give a dictionary the same key twice,** which `lookup` refuses since a receiver might take either. Appending a second `Seen` does it, as NOTES.md allows. So does `:replace` at the absent key `h` 1, in an `a{hy}` with the key 0 that's renumbered by 1.
