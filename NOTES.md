# Notes

## Open questions
None.

## Rules that must always hold
1. A result is byte for byte what encoding its values afresh would give, so all of its padding is zero and every array's length is correct. Input whose padding or lengths are wrong is refused, and never passed on.
2. A value that's moved by a multiple of its largest alignment is copied whole, unless its byte order has to change. Any other move takes four stretches at most. Neighbors that edits leave untouched are moved together, as one value is.
3. Only what was asked for changes. Edits change what they name, renumbering rewrites every descriptor, and setting the kind, flags or serial writes that number. None of them changes anything else.
4. The count of bytes that were handled individually is true.
5. No input crashes the broker, and no well-formed input is refused.
6. A splice never makes a message that's longer than 128 MiB, or has an array longer than 64 MiB. Nothing that's parsed, joined or spliced is more than 64 levels deep, counting the types of empty arrays.
7. A body that's spliced in never names a descriptor that its header doesn't declare. If a message declares every descriptor in its body, so does every splice of it.
8. No message that's parsed or spliced has a misspelled name, has a reserved path or interface, or lacks a field that its kind needs.
9. In an optimized native build, empty arrays of a long type take at most three times as long as the same bytes with a short one, wherever they are in a value. Stepping inside may read the values again at each level.

## Other rules
- The format is D-Bus, and the limits are its own: 128 MiB for a message, 64 MiB for an array, 255 codes, 32 nested arrays and 32 nested structs for a signature, and 64 containers around a value. Some receivers have stricter ones. A move that grows an array past its limit is refused.
- An empty array counts as many levels as its type has arrays, structs and dict entries around any one code. A `v` in that type adds none, so an empty `av` is one level and an empty `a{sv}` is two. A header field's value is inside three levels already.
- A value's largest alignment includes what's in its variants, and the element type of an empty array.
- A byte is handled if it was written individually, and didn't just arrive in a copied stretch. Bytes that were only read aren't counted.
- The padding in front of a moved value isn't part of it. It's written afresh, and counts as handled.
- Values in the other byte order take the same stretches as they would in their own. Their numbers and lengths of two or more bytes count as handled, once each. Their text, single bytes and unchanged padding don't.
- A spliced message keeps its byte order. `join` writes little-endian unless it's told otherwise.
- The fields that are kept stay in their order, including unknown ones. Those that are set follow in the order given, and replace every field with the same code. Removing a field that isn't there does nothing. Two changes to one field are refused.
- `:remove_unknown` drops only the fields from code 10 up that the message came with. It isn't a change to any one field, so it can be given twice, and fields that the same splice sets are still added, wherever it is among the changes. Without it, unknown fields are kept, whatever their type.
- A splice can set the kind (1 to 255), the flags (0 to 255) and the serial (1 to 4,294,967,295), anywhere among its changes. New flags replace all of the old ones, and undefined bits are written as given. A kind or a serial of 0 is refused, and so is setting one of the three twice, even to the same number. The problem is `:bad_kind`, `:bad_flags` or `:bad_serial`, for the first such change in the list.
- Setting them takes no more stretches. A kind or flags that differ from the old count as 1 handled byte each, and a serial that differs counts as 4. One that's set to what it was counts nothing.
- A message that's given a new kind needs that kind's fields, and no longer the old kind's. No field is added or dropped for it, so the splice is refused with `:bad_field` unless the message has them or the same splice sets them.
- The signature field follows the body, and a caller can't change it. If the body's types change it goes last, or is left out for an empty body.
- A header is refused if its version isn't 1, if its kind, serial or a field's code is 0, or if one of the fields 1 to 9 is repeated or has the wrong type.
- It's also refused if its `reply_serial` is 0, if a name is misspelled, or if it lacks a field that its kind needs. That holds for parsing and for a splice's result, and the problem is `:bad_field` with the field's code. A name that isn't even a string, such as one with a NUL, is `:bad_value` when it's parsed and `:bad_text` when it's set.
- A path is reserved if it begins with `/org/freedesktop/DBus/Local`, and an interface if it begins with `org.freedesktop.DBus.Local`, whatever follows and whatever the message's kind. The problem is `:bad_field` with the code 1 or 2. The same text is allowed in any other field, and in a body.
- A name has at most 255 bytes. An element is one or more ASCII letters, digits or underscores, and doesn't begin with a digit. `member` is one element, and `interface` and `error_name` are two or more, joined by dots. So are `destination` and `sender`, which may also hold hyphens. Those two may begin with a colon, and then their elements may begin with digits.
- A call needs `path` and `member`, a return needs `reply_serial`, an error needs `error_name` and `reply_serial`, and a signal needs `path`, `interface` and `member`. Other kinds need nothing.
- `:renumbered` takes the same stretches as `:values`. Each descriptor that changes counts as 4 handled bytes, once, even if it's also reversed. A sum above 4,294,967,295 is refused.
- At most one `:values` part of a join or a splice may hold a descriptor, counting those in new containers and new header fields. An empty array holds none. That also holds for a splice that keeps its body, which isn't such a part. The values that some edits keep count as one such part, unless they're renumbered. A descriptor that's removed or replaced doesn't count, and renumbering leaves the edits' new parts alone.
- A new body's descriptors have to be below the result's `unix_fds`, which is 0 if it's absent. So do those of a body that's kept, if the splice sets or removes that field, even if it ends up as it was. A splice never sets that field by itself. Descriptors in header fields, in a message that's parsed, and in a body that's kept by any other splice aren't compared with it.
- A dict entry can be moved only into an array.
- A position in a path counts from 0, first among the starting values, and then among what the last step's value holds. A dictionary holds entries, an entry its key and value, and a variant one value.
- A key follows a step to a dictionary, so it can't come first. It's any part that is one valid basic value, and matches the same type and bits in either byte order, before the dictionary is renumbered.
- A path leads nowhere if a position is too large or a key is absent, and its later steps aren't looked at. It's refused if it steps into a basic value, gives a key where there's no dictionary with that type of key, or gives a key that the dictionary has twice.
- Replacing at an absent key adds that entry at the dictionary's end, if the key is the last step. Removing at a key removes its whole entry. A removal that leads nowhere is ignored, even in the counts, and even if its path passes through a value that another edit replaces or removes. Any other edit that leads nowhere is refused, as is replacing or removing at an empty path.
- An insertion goes in a container, or among the starting values if its path is empty, at a position from 0 to their number. Its keys aren't checked for repeats.
- Every path and position refers to the values before any edit. What's inserted or added at one place keeps the edits' order, and goes before the value that's there or its replacement.
- Edits are refused if one is at or inside a value that another replaces or removes, however their paths are spelled, or if two add the same key. The problem names the later of the two. If several edits are at fault, it names the first of them in the list, counting from 0.
- Types follow the edits, but an array keeps its element type. An edit's part may be any number of values. Whatever would be refused in a container built by hand is refused by the join or the splice, and the limits apply only to its result.
- Each run of untouched neighbors counts as one series of values does, and the containers around an edit count as new ones do.
- Going deeper along a path doesn't read the values again at each level, and an array or a dictionary isn't read again for each edit. A value that's taken from beside a descriptor may be read again when it's moved.
