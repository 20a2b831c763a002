# Reviews

## 2027-01-09, at 7a6dea7
No bug was found in the package.

### What was tried
All of it went through a built program that imports the package by `stet add`.
- 220,000 random joins, splices, edits, lookups and damaged messages were compared with a new model that shares no code with the project. They mixed both byte orders, every type, values 58 to 64 deep, descriptors, edits inside edits, and changes to fields beside a new kind, flags and serial. The bytes, the signatures and what was refused all agreed, as did the edit and the reason that a refusal names. The counts weren't compared.
- Each spliced message among those was given to libdbus 1.14, which objected only that no files came with it.
- The limits: a 64 MiB array that a move or an edit would grow, messages of 128 MiB and one byte more, and a header of 8 million fields.
- Times: 500,000 edits in one dictionary or at one place, a million joins onto one buffer, and a lookup and an edit 60 levels down. None grew faster than its input.
- README.md's four examples.

### For the owner to decide
Each of these was seen. None breaks a rule in SPEC.md or NOTES.md, but each could hurt a user. The worst is first.
1. **A stranger's message can be forwarded that its receiver calls corrupt.** A signal with the path `/org/freedesktop/DBus/Local` or the interface `org.freedesktop.DBus.Local` is parsed, and spliced with `:remove_unknown` and a sender. D-Bus reserves both names, and libdbus and GDBus both refuse the result. libdbus says "Message is corrupted (Uses local path)". It also refuses a field 10 of the type `u`, which is kept unless `:remove_unknown` is given. Neither README.md nor NOTES.md tells a broker to look for these. Should they be refused?
2. **Going down by `inside()` can take minutes.** Take 30 nested `av`s around 64 MiB of empty arrays, of the type `aaa(` with 250 `y`s and `)`. Sixty calls of `inside()` took 474 s, where parsing took 8 s at most, and parsing with a `lookup` of the same depth took 5 s. README.md warns of it, but only under "Speed". Is a warning enough?
3. **A body that's kept can name a file that didn't come.** A call with the body `h` 5 and no `unix_fds` is forwarded as it is. `:remove(:unix_fds)` also succeeds on a call whose body is `h` 0, so a splice can turn a sound message into such a one. NOTES.md allows both. Should the second be refused?
4. **A descriptor from another message can stand for the wrong file.** Take a call with `unix_fds` 1 and the body `h` 0. Another message's `h` 0 is accepted as its new body, and as its field 20 beside the body that's kept. Either way it now names this call's file. README.md says that a wrong number in range gets through. Should a kept body count as a part that holds a descriptor?
5. **What was meant to be hidden can be left in.** README.md's `hide_address` is said to drop when a device was last seen, but for a device with `Seen` and no `Address` it returns the reply unchanged, with `Seen` in it. Callers will copy that example. And as README.md says, removing the key `seen` where there's only `Seen` succeeds and removes nothing.
6. **Edits can give a dictionary the same key twice,** which `lookup` refuses since a receiver might take either. Appending a second `Seen` does it, as NOTES.md allows. So does `:replace` at the absent key `h` 1, in an `a{hy}` with the key 0 that's renumbered by 1.

## 2027-01-09, at 2528182
No bug was found in the package. This review looked where the one above didn't.

### What was tried
All of it went through a built program that imports the package by `stet add`.
- 207,000 random cases were compared with a new model, in equal shares:
  - Joins, with their exact `handled_bytes` and `stretches`. They mixed both byte orders, renumbering, new containers and edits by position.
  - Splices, with the same counts. They dropped and set fields, set the kind, flags and serial, and wrote over buffers full of old bytes.
  - What `text()`, `uint32()`, `largest_alignment()`, `start()` and `bytes()` give, after chains of `field()`, `items()`, `inside()` and `lookup`.
- Those ran with and without AVX-512, in a development build, and in 64 tasks at once. Another 15,000 ran in a JavaScript build. One case disagreed, and there the model had taken a renumbered descriptor for a kept one.
- 3,000 values were taken from beside a deep one, or out of a header field, and wrapped to 63, 64 and 65 levels. Only those at 65 were refused, and neither a task's stack nor JavaScript's ran out.
- 30,000 damaged padding bytes were each reported at the right offset.
- 5,239 spliced messages went to GDBus 2.74 and to sd-bus (libsystemd 0.35), and so did messages at the format's limits. Of the 5,239, sd-bus read all, and GDBus all but one. That one, with an `a{gq}` whose last entry has 4 bytes, is well formed: libdbus reads it, and GDBus refuses the model's encoding too.
- Times: hostile 64 MiB values in a header and under an edit, and 40,000 edits that are each 60 levels down (1.6 s).

### For the owner to decide
Each of these was seen. The package does what NOTES.md's "Other rules" say, but each could hurt a user. The worst is first.
1. **A small message can make a GDBus receiver hang up.** Take a signal whose body is 35 nested variants around an empty array, of the type of 30 `a`s and a `y`. The package forwards it, in 228 bytes. GDBus says "Value nested too deeply" and closes the connection, since it counts the levels in an empty array's type. A splice can also cause this: GDBus reads the body with 34 variants, and refuses it once a splice has wrapped it in one `:variant`. libdbus and sd-bus read all of these, and NOTES.md says that an empty array isn't a level. But its rule 5 says that a result is never too deep for its receiver, and that's false for GDBus. Should those levels count, or should rule 5 name the format's limits instead?
2. **sd-bus can't read some results that libdbus and GDBus can.** The first two bear on rule 5 as well. Is a warning in README.md wanted?
   - A message of exactly 128 MiB, which the package forwards, fails on the connection with ENOBUFS. One byte less is read.
   - A value inside 32 structs is read, but once a splice has made it a dictionary's value, the message is silently dropped.
   - A message whose path has 70,001 bytes is silently dropped.
   - A body with U+FFFE, U+FFFF or U+FDD0 in a string arrives, but reading it fails.
3. **Removing a descriptor doesn't withhold its file.** Take a signal with `unix_fds` 1 and the body `s` "x", `h` 0, and splice in that body edited by `:remove([:at(1)])`. The result has only the string, and still has `unix_fds` 1. A broker that sends as many files as the header declares would hand over the one that it meant to hide. NOTES.md says that a splice never sets that field, but README.md's "Paths and edits", whose example hides things, doesn't mention it.
4. **A stranger's unknown field is slow even to drop.** Take a field 20 that holds 64 MiB of empty arrays, of the type `aaa(` with 247 `y`s and `h)`. Parsing took 5 s, parsing and the splice in README.md's `forward` took 16 s, and one `field(:other(21))` that found nothing added 4 s to the parse. With that value as a body, parsing, removing its last element and joining in the other byte order took 38 s. README.md's "Speed" doesn't say that dropping or searching unknown fields reads them again, and no call takes a size limit, so a broker has to set its own.
