# Garment Panel Match
This is a UDP server for a sewing line. A station sends the numbers of the bundles that it's about to join, and the server checks their style, size, lefts and rights, layer numbers and shades against the cutting records. It answers with a go-ahead, or with the offending bundle and the spares that would work. It also finds spares for spoiled panels, plans several swaps when one isn't enough, and stops a dye batch that's on hold.

## Try it
Build the server and start it on the sample records. It keeps this terminal until you press Ctrl-C.

    stet build
    tmp/main --listen 127.0.0.1:7400 --records example

Wait until it prints `listening on 127.0.0.1:7400`. Then run these in bash, in a second terminal. Each comment shows the reply.

    ask() { exec 3<>/dev/udp/127.0.0.1/7400; echo "$1" >&3; timeout 2 head -n 1 <&3; }

    ask 'CHECK #1 1001 1002 1003 1004'        # GO #1 garments=20
    ask 'CHECK #2 1001 1002 1003 1014'        # STOP #2 bundle=1014 reason=shade with=1001 spares=9001
    ask 'CHECK #3 1001 1002 1003 9001'        # GO #3 garments=20
    ask 'SPOILED #4 x2 1002 1001 1003 1004'   # SPARES #4 bundle=1002 spares=9003

In the second, the body and the collar both match the sleeves, but not each other. When both sleeves are wrong, no single spare helps, but `REPLACE` gives the whole remedy. The star says that the body is already sewn in.

    ask 'CHECK #5 1101 1102 1103 1104'        # STOP #5 bundle=1104 reason=shade with=1102 spares=none
    ask 'REPLACE #6 *1101 1102 1103 1104'     # SWAP #6 swaps=1102:8101,1103:8102 garments=20
    ask 'CHECK #7 1101 8101 8102 1104'        # GO #7 garments=20

There's no sign-in, and a reply can be larger than its request, so listen only on the factory's own network. Read the [limits](#limits) before you rely on it.

## Requests and replies
A request is one datagram, and its reply is one line. Requests change nothing, so if no reply comes, send it again. No spare is reserved, so two stations may be offered the same one. The tag is `#` and up to 32 ASCII letters, digits, `-` or `_`. Use a new one for each scan, so that you can tell a late reply.

| Request | Reply |
|-|-|
| `CHECK #tag BUNDLE BUNDLE…` | `GO #tag garments=N`, where N is how many the smallest bundle can make, or a `STOP` |
| `SPOILED #tag xCOUNT BUNDLE BUNDLE…`, for COUNT spoiled pieces of the first bundle | `SPARES #tag bundle=B spares=…`, or the `STOP` that `CHECK` would give |
| `REPLACE #tag BUNDLE BUNDLE…`, with a `*` just before any that's sewn in | `SWAP #tag swaps=PULL:SPARE,… garments=N`, or `SWAP #tag swaps=none`. If the bundles belong together, or a number is unknown or scanned twice, it's what `CHECK` would give |

A scan has 2 to 64 bundles. **Include those that are already sewn in,** since only scanned bundles are compared. A stop is `STOP #tag bundle=B reason=R spares=…`, and a clash also names the other bundle, as `with=` after the reason.

| Reason | The bundle |
|-|-|
| `unknown`, `scanned_twice` | isn't in the records, or is in the scan twice |
| `on_hold` | is of a shade that's [on hold](#holds) |
| `style`, `size`, `layers` | clashes with another in that way |
| `same_piece` | clashes by being the same piece as another, such as a second left sleeve |
| `shade` | clashes by having a shade that isn't approved with another's |
| `empty` | has no pieces left |
| `unpaired` | is a left without its right, or a right without its left |

`spares=` is `none`, or up to 20 numbers with commas between, smallest bundle first. If there are others, `more=N` follows. A malformed request gets `ERROR #tag reason=R`, where R is `bad_tag`, `bad_number`, `bad_count`, `too_few_bundles` or `too_many_bundles`. A datagram that doesn't begin with a command gets nothing.

A plan has one to four swaps, listed by the pulled bundle's number. It pulls no starred bundle, and at least one bundle stays. Each pulled bundle gets its own spare of the same panel from outside the scan, which may be the other side. Each spare holds at least as many pieces as the smallest bundle that stays, and that number is `garments`. The best plan has the fewest swaps, then the most garments, the fewest pieces in its spares, the fewest changes of side, and the lowest numbers. A search that [gives up](#searches) says `ERROR #tag reason=too_hard`.

## The cutting records
The folder holds two CSV files in UTF-8, like those in [example/](example). Each must end with a line break. A row of empty cells is skipped.
- **bundles.csv** has a row for each bundle. `bundle` is up to 18 digits, `side` is `left`, `right` or blank, `pieces` is how many good ones it holds, and `spare` is `yes`, `no` or blank. Only a spare may leave its layers blank, and it then goes with any.
- **shades.csv** has a row for each approved pair of shades, and one for each hold.

In styles, sizes, panels and shades, case doesn't count, and nor does how an accent was typed. So `HOẢ-1` is `hỏa-1`, and a no-break space is a space, but `NAVY C` isn't `NAVY-C`.

The server reloads the files when they change, or at SIGHUP. A change to small files counts in about 2 seconds, and [large ones take longer](#large-records). It's best to write a new file and rename it over the old, which works however often it's done.

A mistake is logged with its file, and with its line if it's in a row. A byte that isn't UTF-8 gets only the file's name. At the start, the server then exits with code 2. If it's already running, it carries on with the last good records until both files are mended. Meanwhile **withdrawals and new holds count, but nothing is added:** no bundle, approval, spare or higher count.

### Holds
To stop the line from sewing a dye batch, give shades.csv a third column, `hold`, which is `yes`, `no` or blank. A row with `yes` names a shade and leaves `approved_with` blank. Every other row is an approval, and **needs its third cell too,** even if that's blank. To try it, save this as example/shades.csv, and wait 3 seconds:

    shade,approved_with,hold
    NAVY-C,,yes
    NAVY-A,NAVY-B,
    NAVY-B,NAVY-C,

No scan with that shade now gets a go-ahead, and no spare of it is offered. `REPLACE` swaps it out, unless it's starred.

    ask 'CHECK #8 1002 1003 1014'             # STOP #8 bundle=1014 reason=on_hold spares=9001
    ask 'REPLACE #9 1002 1003 1014'           # SWAP #9 swaps=1014:9001 garments=20

Delete the row to lift the hold, and the shade's approvals are as they were. A hold that matches no bundle may be misspelled, so the start and each good reload log the first 20 of those, and count the rest.

## What's proved
`stet prove` proves these for any datagram and any records in memory. **That those records match the files, holds included, is only tested.** The claims' terms are in src/promises.stet and src/wire.stet.
- **Go-aheads.** A datagram gets `GO` exactly when it's a well-formed `CHECK` or `REPLACE` and none of the reasons above is true of its bundles. So every two shades in it are the same or approved, and none is on hold. It's for as many garments as the smallest bundle holds.
- **Approvals and holds.** An approval adds its one pair. A hold stops its one shade, and changes no approval. A hold is picked out for the log exactly when no bundle has its shade.
- **Stops.** The offending bundle was scanned, and the reason is true of it. Both come first in the order that [NOTES.md](NOTES.md) gives, as does `with=`.
- **Spares.** Those that are found for a bundle are exactly the other spares of its panel that would get a go-ahead in its place and hold enough pieces. They come smallest first, and each only once. An unknown or repeated number gets none.
- **Plans.** The reply is never `swaps=none` when there's a plan, and no plan has fewer swaps than the one that's sent. That the swaps make a plan, and get a go-ahead for just the promised garments, is checked on every call. The check is proved to let no bad plan through, and if it failed, the reply would be `too_hard`.
- **Order.** Scanning in another order gives the same reply, so long as a spoiled bundle stays first and each star stays with its number. For a plan, that assumes the same limit on the search, which a swamped server lowers.
- **Replies.** A request gets the answer for its own numbers, stars and tag, in the form above, and a malformed one gets an `ERROR` for its first mistake. Any other datagram gets nothing. Working that out always ends, and never panics. Answering a datagram hands that reply to the socket once, for the sender, and nothing else is sent.
- **Broken files.** No text makes reading a file, or taking up its withdrawals, panic. The rest starts from the rows that could still be read.
  - A scan passes only if it passed before, and its shades are still approved and not on hold. A shade is on hold exactly when it was before, or a row puts it on hold.
  - No bundle is added. One that stays keeps its style, size, panel, side, layers and shade, has no more pieces than before or than its row says, and is a spare only if it was one and its row agrees. One with no row goes, with [two exceptions](#broken-files).
  - A bundle stays as it was if its row is unchanged and no other contradicts it. A scan of such bundles that passed still does, if its shades are still approved and not on hold.

No proof covers running out of memory, or the limit of 10 seconds of work on one request.

## What's only tested
`stet test --scripts` tests these, and compares whole replies with a separate, plain model on random factories.
- The files are read as they were written. That covers which rows are holds, how names are compared, cleared rows, quoted cells, and which rows of a broken file can be read.
- The server notices that a file has changed, is broken or is still being written, puts the right records into use, and logs what it should.
- Each datagram is taken from the socket whole, with its sender, and is answered just once, even during a shutdown.
- A plan is the best of those with the fewest swaps, and the search is quick and doesn't give up too soon.
- Stations can ask at the same time, and the server can be started during a save.

The tests in src/scenes/ run the whole server on a simulated machine. The scripts in test/ run the built one, with up to a million bundles.

## Limits
NOTES.md has the exact rules for rare cases, such as the slips that a hold's row may have.

### Saving a file
- **A file that stops short at a line break looks whole.** It withdraws the rows past the cut and lifts the holds there, so holds are safest at the top.
- **A save that stalls for a second looks finished,** at the start as later.
- A file that's written in place counts as broken until it has been left alone for a second or two, so send a SIGHUP only once it's finished.
- A start takes a second to see that both files are finished. If one is being written, the server logs that it's waiting, and answers nothing. After 30 seconds it exits with code 2.

### Broken files
- A bundle whose row is deleted, garbled or past a cut is withdrawn, even if nobody touched that row. But **it stays, and can still get a go-ahead,** while bundles.csv is still being written, or if that has no readable row at all, as when it's missing or its header is wrong.
- **Not every mistyped hold counts.** `NAVY-C,,y` and `NAVY-C,-,yes` hold the shade, though they break the file, but `NAVY-C,,` and `NAVY-C,yes,` don't. Nor does a name that may be cut short, or any row under a header that can't be read.
- **Two ditto marks (`"`) read as one quoted cell,** so the rows between them are lost, holds included. The file may even look good.
- A quoted note isn't properly quoted if it has an inch mark that isn't doubled, or if a finished file ends in it. **Its later lines are then read as rows,** so one may keep an approval or a bundle, or hold a shade.

### Large records
A million bundles load in about 2 seconds and take about 300 MB, or 800 MB during a reload or while a file is broken. A change waits for any reload that's under way. With a million bundles with Vietnamese names, a hold took 3 seconds to count, but **6 to 7 seconds just after a broken bundles.csv.**

### Searches
With a million bundles, a scan of 64, and 500 spares of each panel in ten shades, a plan usually takes a tenth of a second or less. The hardest such shelves that we could build take 0.5 to 0.8 seconds. Other stations are answered meanwhile.

**A search gives up after 400 million steps,** which is 2 to 3 seconds. A step is about one comparison of two spares, and those hardest shelves take under half as many. It gives up on a shelf with 100 shades of each panel, in which many sets of three spares match and no four do, or on one with thousands of shades that are all approved with a scanned bundle's.

A server that's swamped or shutting down says `too_hard` too, and it's then worth asking again. It runs one long search for each of its cores but one, and another waits 10 seconds for its turn. One of under 40 million steps needs no turn, unless it has waited 5 seconds for a thread.
