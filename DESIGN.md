# Design
This page is for someone who changes the package. README.md says how to use it and what's proved, and NOTES.md has its rules.

## How it works
A padding can change only where a value is more strictly aligned than all those before it, since after that padding the source and destination are in step for that alignment. There are at most three such *seams*, for the alignments 2, 4 and 8. Parsing walks the signature once, to check the values and to record their seams. After that, moving them anywhere takes at most four copies, and a correction to the length of each array around the last seam. Values in the other byte order are moved in the same way, and their numbers are then reversed in place. Parsing also records whether there's a descriptor. If there is, a move reads the values again to find each one, and to renumber it in the copy. A body that's kept is read again only if it has one and the splice sets or removes `unix_fds`.

A list of edits is first turned into *cuts*, which say how many values to keep, what to add, and which value to drop or to enter. All of the paths are followed together, and a container is entered without reading it first. Each run of values between two cuts then becomes one part, inside new containers.

## The code
splice.stet names what callers can use. The files directly in src/ are the code that's built.

| Job | Files in src/ |
|-|-|
| The format's limits, and its problems | wire |
| Checking values and finding their layout | walk, with quick, rows and scan for the usual cases; signature, strings, type_reader, layout |
| Reading values that have been checked | values, containers, cursor, survey, paths |
| Moving values | parts, elements, writer, convert, descriptors |
| Editing values | edits, which chooses the cuts, and cuts, which makes them |
| Parsing a message | message, header, field_rules, names |
| Splicing a message | rebuild, which calls on changes, header_writer, declared and numbers |

## The definitions and the proofs
The claims that README.md describes are at the top of `join`, `Message.splice` and `Values.edited`, and below the types `Values` and `Message`. Their words are defined in src/definitions/, which isn't built. The proofs trust these files, so never merge one with the code that it judges. The claims also call a few small functions of the code, such as `Values.start` and `Values.bytes`, which `stet prove -v` lists.

| File in src/definitions/ | What it defines |
|-|-|
| format | A fresh encoding, renumbering, and the files that values need. A lemma checks it against the examples in the D-Bus specification. |
| reading, grammar, fields | Well-formed values, signatures, header fields and names, and which values some bytes hold |
| values, header | Which values a `Values` holds, and a true index of a header's fields |
| joined, header_changes | What some parts and some changes to a header stand for, and what has to be copied whole |
| places, cutting | A place among some values, and the parts that some cuts leave |

Whatever is in a folder named proofs/ under src/ is only a step on the way, and needn't be trusted. Most of those files are a part of the module with the same name. seams, clear, moving, reversing and renumbering are modules of their own. The top-level proofs/found/ holds what the prover saved from its longest searches.

With all of its claims, the prover leaves 22 guards: 17 on the stack's depth, and 5 on the counters of stretches, handled bytes, descriptors and dict entries. Three panics are left too. They assume that values which are walked again are accepted again, that a container's recorded depth isn't 0, and that a cut drops or enters a value that's there.

## The tests
- tests/ compares the package with the models in the files named plain, which share no code with it. helpers, samples and path_samples make the inputs.
- tests/reference is the package before it was tuned. It has no paths or edits.
- The scripts in test/ run built programs. They try the largest inputs, time long types, compare the builds with and without AVX-512, and run README.md's program. On a processor that lacks AVX-512, both builds run the same instructions.

## Speed
In mixed traffic, much of the time goes to wrongly predicted branches. So the usual values are checked by code that doesn't branch on their type or length, and that reads text 64 bytes at a time (src/quick.stet and src/scan.stet). Whatever it isn't sure of goes to the careful checks in src/walk.stet.

bench/broker.stet parses and stamps varied messages of 640 bytes on average, combines a quarter of them, and moves a nested value out of a tenth. With a million of them, on one core, that takes 455 ns a message, or 465 ns without AVX-512. About 35 ns of that goes to checking names. bench/main.stet gave these best times on a shared machine, and bench/odd.stet has tiny and unusual inputs:

| Input | Parsing | Splicing |
|-|-|-|
| A call of 267 bytes, given a sender | 74 ns, of which names take 22 | 22 ns, of which the name takes 3 |
| 60 MB of strings, moved by 4 | 28 ms | 7 ms, as for a bare copy |
| 60 MB of `a{sv}`, moved by 4 | 22 ms | 7 ms, or 40 ms into the other byte order |
| 60 MB of descriptors, moved by 4 | 18 ns | 92 ms, or 98 ms if they're renumbered |

Setting the serial along with the sender takes about twice as long as the sender alone, as any second change does.

Values that were parsed with no descriptor in them aren't read again to look for one, even if they're renumbered. A value that's taken from beside a descriptor is, if it has variants, since parsing doesn't record where the descriptor was. Moving 60 MB of such an `a{sv}` takes 38 ms.

bench/edits.stet gave these best times, in a run in which the machine was slower than it was above. Replacing includes the join.

| Input | Parsing | A lookup | Replacing that value |
|-|-|-|-|
| One of three properties | 57 ns | 150 ns | 1.4 µs |
| The address of one of 10,000 devices, in 1.3 MB | 0.8 ms | 0.2 ms | 0.46 ms |
| The last byte in 60 MB of `av`, inside 30 more variants and arrays | 126 ms | 75 ms | 400 ms |
| The last byte in 60 MB of `ay` | 29 ns | 39 ns | 7 ms |

Removing the addresses of all 10,000 devices, by as many edits, takes 20 ms.

A parsed `Message` takes 136 bytes and owns no other memory. A splice allocates its signature, and its bytes unless it's given a buffer that's large enough.

An empty array takes four bytes however long its type is, so a pass over some values remembers where each long type ends (src/type_reader.stet). With a type of 255 codes, empty arrays then take as long as with a short one: about 9 ns each to parse. A separate call for each element, such as `inside()`, has to find that again, and takes about twice as long as with a short type. So may each edit, and each element that an edit searches for a descriptor. That rests on vector code, and is much slower where there's none, as in a development build or JavaScript.

`items()` and `inside()` don't check values again, and jump over an array unless a seam could be inside it. If one could, each call reads the array again. A move also walks its values again in two rare cases: if it corrects the lengths of more than two nested arrays, or if the result could be too deep.
