# Notes

## Open questions
None.

## Rules that must always hold
1. A result is byte for byte what encoding its values afresh would give, so all of its padding is zero and every array's length is correct. Input whose padding or lengths are wrong is refused, and never passed on.
2. A value that's moved by a multiple of its largest alignment is copied whole, unless its byte order has to change. Any other move takes four stretches at most. Neighbors that edits leave untouched are moved together, as one value is.
3. Only what was asked for changes. Edits change what they name, renumbering rewrites every descriptor, and setting the kind, flags or serial writes that number. None of them changes anything else.
4. The count of bytes that were handled individually is true.
5. No input crashes the broker, and no well-formed input is refused.
6. A splice never makes a message that's longer than 128 MiB, or has an array longer than 64 MiB. Nothing that's parsed, joined or spliced is more than 64 levels deep, counting the types of empty arrays.
7. A body that's spliced in never names a descriptor that its header doesn't declare. If a message declares every descriptor in its body, so does every splice of it.
8. No message that's parsed or spliced has a misspelled name, has a reserved path or interface, or lacks a field that its kind needs.
9. In an optimized native build, empty arrays of a long type take at most three times as long as the same bytes with a short one, wherever they are in a value. Stepping inside may read the values again at each level.

## Other rules
### Limits
- A signature has at most 255 codes, 32 nested arrays and 32 nested structs. A dict entry can be moved only into an array.
- An empty array counts as many levels as its type has arrays, structs and dict entries around any one code. A `v` in that type adds none, so an empty `av` is one level and an empty `a{sv}` is two. A header field's value is inside three levels already.

### Counts
- Bytes that were only read don't count as handled. The padding in front of a moved value does, since it's written afresh and isn't part of the value.
- A value's largest alignment includes what's in its variants, and the element type of an empty array.
- Changing the byte order, renumbering, and setting the kind, flags or serial take no more stretches. Each byte that they rewrite is handled once: that's each reversed number or length of two or more bytes, 4 bytes for each descriptor or serial that changes, and 1 for a kind or flags that change.
- The containers around an edit count as new ones do. An edit that's ignored counts nothing.

### Headers
- A spliced message keeps its byte order.
- A header is refused if its version isn't 1, or if its kind, its serial or a field's code is 0.
- A call needs `path` and `member`, a return needs `reply_serial`, an error needs `error_name` and `reply_serial`, and a signal needs `path`, `interface` and `member`. Other kinds need nothing. A message that's given a new kind needs only that kind's fields, and none is added or dropped for it.
- A name has at most 255 bytes. An element is one or more ASCII letters, digits or underscores, and doesn't begin with a digit. `member` is one element, and `interface` and `error_name` are two or more, joined by dots. So are `destination` and `sender`, which may also hold hyphens. Those two may begin with a colon, and then their elements may begin with digits.
- A path is reserved if it begins with `/org/freedesktop/DBus/Local`, and an interface if it begins with `org.freedesktop.DBus.Local`, whatever follows and whatever the message's kind. The same text is allowed in any other field, and in a body.
- A field that's missing, misspelled, reserved or changed twice is `:bad_field` with its code, and so is a `reply_serial` of 0. But a name that isn't even a string, such as one with a NUL, is `:bad_value` when it's parsed and `:bad_text` when it's set.
- Fields that are set go in the order given, and replace every field with the same code. If the body's types change, the signature field goes last, or is left out for an empty body.
- `:remove_unknown` isn't a change to any one field. So it can be given twice, and fields that the same splice sets are still added, wherever it is among the changes.
- The kind, flags and serial can be set anywhere among the changes, to any number that fits, including kinds and flags that D-Bus doesn't define. A kind or a serial of 0 is refused, and so is setting one of the three twice, even to the same number. The problem is `:bad_kind`, `:bad_flags` or `:bad_serial`, for the first such change in the list.

### Descriptors
- Renumbering is refused if a sum is above 4,294,967,295. It leaves the new parts of edits alone.
- The one `:values` part that may hold a descriptor can be anywhere in a join or a splice, including a new container or a new header field. A body that's kept isn't such a part. The values that some edits keep count as one, unless they're renumbered. An empty array holds no descriptor, and one that's removed or replaced doesn't count.
- An absent `unix_fds` counts as 0. Setting or removing it checks the body even if it ends up as it was. Descriptors in header fields are never compared with it.

### Paths and edits
- A key can't be the first step. It's any part that is one valid basic value, and matches the same type and bits in either byte order, before the dictionary is renumbered.
- A path leads nowhere if a position is too large or a key is absent, and its later steps aren't looked at. It's refused if it steps into a basic value, or gives a key where there's no dictionary with that type of key.
- A removal that leads nowhere is ignored even if its path passes through a value that another edit replaces or removes. Any other edit that leads nowhere is refused, as is replacing or removing at an empty path.
- An insertion's position is from 0 to the number of values there. What's inserted or added at one place keeps the edits' order, and goes before the value that's there or its replacement.
- Edits that overlap are refused however their paths are spelled, and so are two replacements that add the same key. The problem names the later of the two. If several edits are at fault, it names the first of them in the list, counting from 0.
- Types follow the edits, but an array keeps its element type. An edit's part may be any number of values. Whatever would be refused in a container built by hand is refused by the join or the splice, and the limits apply only to its result.
- Going deeper along a path doesn't read the values again at each level, and an array or a dictionary isn't read again for each edit. A value that's taken from beside a descriptor may be read again when it's moved.
