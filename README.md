# Garment Panel Match
A UDP server for a sewing line. A station sends the numbers of the bundles that it's about to join. The server checks their style, size, lefts and rights, layer numbers and shades against the cutting records, and answers with a go-ahead, or with the offending bundle and the spares that would work. It also finds spares for spoiled panels, plans several swaps when one isn't enough, and stops a dye batch that's been put on hold.

    stet build
    tmp/main --listen 127.0.0.1:7400 --records example

Then, in bash:

    ask() { exec 3<>/dev/udp/127.0.0.1/7400; echo "$1" >&3; timeout 2 head -n 1 <&3; }

    ask 'CHECK #1 1001 1002 1003 1004'        # GO #1 garments=20
    ask 'CHECK #2 1001 1002 1003 1014'        # STOP #2 bundle=1014 reason=shade with=1001 spares=9001
    ask 'CHECK #3 1001 1002 1003 9001'        # GO #3 garments=20
    ask 'SPOILED #4 x2 1002 1001 1003 1004'   # SPARES #4 bundle=1002 spares=9003

In the second, the body and the collar both match the sleeves, but not each other.

When both sleeves are from the wrong dye batch, no single spare helps, but `REPLACE` gives the whole remedy. The star says that the body is already sewn in.

    ask 'CHECK #5 1101 1102 1103 1104'        # STOP #5 bundle=1104 reason=shade with=1102 spares=none
    ask 'REPLACE #6 *1101 1102 1103 1104'     # SWAP #6 swaps=1102:8101,1103:8102 garments=20
    ask 'CHECK #7 1101 8101 8102 1104'        # GO #7 garments=20

## The protocol
A request is one datagram of words, and its reply is one line. Requests change nothing, so if no reply comes, send it again. The tag is `#` and up to 32 ASCII letters, digits, `-` or `_`. It comes back in the reply, so use a new one for each scan, and ignore a late reply to an earlier one.

| Request | Reply |
|-|-|
| `CHECK #tag BUNDLE BUNDLE…` | `GO #tag garments=N`, where N is how many the smallest bundle can make, or a `STOP` |
| `SPOILED #tag xCOUNT BUNDLE BUNDLE…`, for COUNT spoiled pieces of the first bundle | `SPARES #tag bundle=B spares=…`, or the `STOP` that `CHECK` would give |
| `REPLACE #tag BUNDLE BUNDLE…`, with a `*` just before any that's sewn in | `SWAP #tag swaps=PULL:SPARE,… garments=N`, or `SWAP #tag swaps=none`. If the bundles belong together, or a number is unknown or scanned twice, it's what `CHECK` would give |

A scan has 2 to 64 bundles. **Include those that are already sewn in,** since only scanned bundles are compared. A stop is `STOP #tag bundle=B reason=R spares=…`, and a clash also names the other bundle, as `with=` after the reason.

| Reason | The bundle |
|-|-|
| `unknown`, `scanned_twice` | isn't in the records, or is in the scan twice |
| `on_hold` | is of a shade that's [on hold](#holds) |
| `style`, `size`, `layers` | clashes with another in that way |
| `same_piece` | clashes by being the same piece as another, such as a second left sleeve |
| `shade` | clashes by having a shade that isn't approved with another's |
| `empty` | has no pieces left |
| `unpaired` | is a left without its right, or a right without its left |

`spares=` is `none`, or up to 20 numbers with commas between, smallest bundle first. If there are others, `more=N` follows. A malformed request gets `ERROR #tag reason=R`, where R is `bad_tag`, `bad_number`, `bad_count`, `too_few_bundles` or `too_many_bundles`. A datagram that doesn't begin with a command gets nothing.

There's no sign-in, and a reply can be larger than its request, so listen only on the factory's own network.

### Plans
A plan has one to four swaps, listed by the pulled bundle's number, after which the scan gets a go-ahead. It pulls no starred bundle, and at least one bundle stays. Each pulled bundle gets its own spare of the same panel from outside the scan, which may be the other side. Each spare holds at least as many pieces as the smallest bundle that stays, and that number is `garments`. Nothing is reserved.

The reply has the plan with the fewest swaps, then the most garments, the fewest pieces in its spares, the fewest changes of side, and the lowest numbers.

With a million bundles, a scan of 64, and 500 spares of each panel in ten shades, it usually takes a tenth of a second or less. The hardest such shelves that we could build take 0.5 to 0.8 seconds. Other stations are answered meanwhile.

**The search gives up after 400 million steps,** which is 2 to 3 seconds, with `ERROR #tag reason=too_hard`. A step is about one comparison of two spares, and those hardest shelves take under half as many. It takes a shelf such as one with 100 shades of each panel, in which many sets of three spares match and no four do, or one with thousands of shades that are all approved with a scanned bundle's.

A server that's swamped or shutting down gives the same error, and it's then worth asking again. It runs one long search for each of its cores but one, and another waits 10 seconds for its turn. One of under 40 million steps needs no turn, unless it has waited 5 seconds for a thread.

## The cutting records
The folder holds two CSV files in UTF-8, like those in [example/](example). Each must end with a line break. A row of empty cells, which a spreadsheet writes for a cleared row, is skipped.
- **bundles.csv** has a row for each bundle. `bundle` is up to 18 digits, `side` is `left`, `right` or blank, `pieces` is how many good ones it holds, and `spare` is `yes`, `no` or blank. Only a spare may leave its layers blank, and it then goes with any.
- **shades.csv** has a row for each approved pair, and one for each [hold](#holds).

In styles, sizes, panels and shades, case doesn't count, and nor does how an accent was typed. So `HOẢ-1` is `hỏa-1`, and a no-break space is a space. Other spellings differ: `NAVY C` isn't `NAVY-C`.

The server reloads them within a few seconds of a change, or at SIGHUP. If either has a mistake, it logs the line, and at the start exits with code 2. If it's already running, it carries on with **what's left of the last good records after withdrawals,** until both files are mended:
- Nothing is added: no bundle, approval, spare or higher count.
- A new hold counts, even with [some slips](#holds) in its row, and no hold is lifted.
- An approval goes unless shades.csv still has a readable row for it, with its line break.
- A bundle takes a lower count, or stops being a spare, as its row says. It goes if its row is otherwise changed, garbled, deleted or contradicted by another, however the file ends. So a copy that's cut off stops the bundles past the cut.

That has two limits, in which **a bundle with no readable row stays as it was, and can still get a go-ahead:**
- bundles.csv has no readable row at all, as when it's missing or its header is wrong.
- bundles.csv is still being written.

A properly quoted cell reads the same in a broken file as in a good one, however many lines it has. But **a stray quote can leave the rows in doubt:**
- Two ditto marks (`"`) read as one quoted cell, so the rows between them are lost, holds included. The file may even look good.
- A quoted note with an inch mark that isn't doubled, or one in which a finished file ends, isn't properly quoted. Its later lines are read as rows, so one may keep an approval or a bundle, or hold a shade.

A file that's being written in place counts as broken until it has been left alone for a second or two, so send a SIGHUP only once it's finished. It's best to write a new file and rename it over the old, which works however often it's done. A file that stops short at a line break looks whole.

A start takes a second to see that both files are finished. If one is being written in place, the server logs that it's waiting, and answers nothing meanwhile. After 30 seconds it gives up, and exits with code 2. **A save that stalls for a second looks finished,** at the start as later.

A million bundles load in about 2 seconds and take about 300 MB, or 800 MB during a reload or while a file is broken.

### Holds
To stop the line from sewing a dye batch, give shades.csv a third column, `hold`, which is `yes`, `no` or blank. A row with `yes` names a shade and leaves `approved_with` blank. Every other row is an approval, and **needs its third cell too,** even if that's blank.

    shade,approved_with,hold
    NAVY-C,,yes
    NAVY-A,NAVY-B,
    NAVY-B,NAVY-C,

With that in example/, within a few seconds:

    ask 'CHECK #8 1002 1003 1014'             # STOP #8 bundle=1014 reason=on_hold spares=9001
    ask 'REPLACE #9 1002 1003 1014'           # SWAP #9 swaps=1014:9001 garments=20

A scan with a bundle of that shade gets no go-ahead, even if it's all in that shade, and no spare of that shade is offered. `on_hold` comes before any other reason for the same bundle, but the stop may name another faulty bundle first. `REPLACE` swaps it out like any other, unless it's starred.

A hold that matches no bundle is no mistake, but it may be misspelled. So the start and each good reload log the first 20, and then how many more there are:

    shades.csv: line 4: the hold on "NAVY C" matches no bundle

The row may stand anywhere, or be repeated. Delete it to lift the hold, and the shade's approvals are as they were. A file that stops short at a line break looks whole and lifts the holds past the cut, so they're safest at the top.

A row with a mistake is logged and breaks the file, so a start exits with code 2. But a running server still holds the shade in its `shade` cell if either is true:
- Its `hold` cell says `yes`, with any spaces around it, as in `NAVY-C,-,yes`.
- Its `approved_with` is blank, and its `hold` cell is neither blank nor `no`, as in `NAVY-C,,y`.

Cells are counted from the left, however many there are, and despite a stray quote in a later one. With no `hold` column, the cell just past the header's last stands for it. **No other slip holds anything,** so `NAVY-C,,` and `NAVY-C,yes,` don't. Nor does a name that may be cut short, or any row under a header that can't be read.

## What's proved
These hold for any datagram and any records in memory. **That those records match the files, holds included, is [only tested](#whats-only-tested).** src/promises.stet defines the claims' terms, and src/wire.stet what requests and replies look like.

**Requests and replies** (src/protocol.stet, src/main.stet)
- A datagram gets `GO` exactly when it's a well-formed `CHECK` or `REPLACE` and all the bundles that it names belong together. That is, they're known, different, not empty and not on hold, every two agree in style, size, layers and shade, no piece comes twice, and each left or right has its pair.
- A well-formed request gets the answer for its own numbers and stars, with its own tag, in the form given above and with at most 20 spares listed. Anything else that begins with a command gets an `ERROR` for its first mistake, with its own tag if that's a good one. The rest get nothing.
- Scanning in another order gives the same reply, so long as a spoiled bundle stays first and each star stays with its number. For a plan, that assumes the same limit on the search. A swamped server lowers the limit, so it may say `too_hard` one time and not the next.
- Working out a reply always ends, and never panics. Answering a datagram hands that reply to the socket once, for the sender, and nothing else is sent. That it still goes out during a shutdown is only tested.

**Verdicts** (src/verdicts.stet, src/shades.stet)
- A go-ahead is for as many garments as the smallest bundle holds.
- Every two different shades in a go-ahead are approved with each other. An approval adds that one pair and no other.
- No bundle in a go-ahead has a shade that's on hold, and `on_hold` is said only of one that has. A hold stops that one shade, and changes no approval.
- The offending bundle was scanned, and the reason given is true of it. The bundle, the reason and `with=` are the ones that come first in the order that NOTES.md gives.
- The spares that are found for a bundle are exactly the other spares of its panel that would get a go-ahead in its place and hold enough pieces. For a stop, that's as many as the smallest other bundle, and for spoiled panels it's the count. They come smallest first, then by number, and each only once. An unknown or repeated number gets none.

**Plans** (src/remedies.stet, src/targets.stet)
- A `REPLACE` gets what `CHECK` would give exactly when its bundles belong together, or a number is unknown or repeated.
- The swaps that are sent make a plan, as defined above. So they pull no starred bundle, and making them gets a go-ahead for just the garments that were promised. That's checked on every call, by a check that's proved to let no bad plan through. If it failed, the reply would be `too_hard`.
- The reply is never `swaps=none` when there's a plan, and no plan has fewer swaps than the one that's sent. That the search doesn't give up too soon, and which of the shortest plans it picks, are only tested.

**Holds that match no bundle** (src/sheets.stet)
- A hold is picked out for the log exactly when no bundle has its shade. Finding the holds' rows, and logging them, is only tested.

**Broken files** (src/withdrawals.stet, src/sheets.stet). These start from the rows that the server could still read. Picking those out is only tested.
- While a file is broken, a scan passes only if it passed before, each pair of its shades still has a readable approval, and none is on hold.
- No bundle is added. One that stays has the same style, size, panel, side, layers and shade. It has no more pieces than before or than its row says, and is a spare only if it was one and its row agrees.
- A shade is on hold exactly when it was before, or a readable row puts it on hold.
- A bundle with no readable row gets no go-ahead and isn't offered as a spare, unless bundles.csv has no readable row at all or is still being written.
- A bundle stays as it was if its row is readable and unchanged, and no other row contradicts it. A scan of such bundles that passed still does, if its approvals are still readable and none of its shades was put on hold. A row that nobody touched can become unreadable, as when the header changes or the file is cut off.
- No text in either file makes reading it, or taking up its withdrawals, panic.

No proof covers running out of memory, or the limit of 10 seconds of work on one request.

## What's only tested
- That the records in memory are what the files say, including which rows are holds, with a slip or without, how names are compared, that cleared rows are skipped, which rows of a broken file can be read, and that text in a quoted cell isn't taken for one.
- Noticing that a file has changed, is broken or is still being written, and putting the new records, or what's left of the old ones, into use.
- Taking each datagram from the socket, whole and with its sender, and answering it just once.
- That a plan is the best of those with the fewest swaps, how long it takes, and when the reply is `too_hard`.
- Stations that ask at the same time, starting, even during a save, and shutting down.

src/model.tests compares whole replies with a separate, plain model on random factories. src/sheets.tests writes random records as CSV and reads them back. test/factory.py runs the built server on 250,000 bundles, with good files, broken ones and 50,000 holds. test/shelves.py asks it for plans on hard shelves, with a million bundles. test/restarts.py starts it during a save, and stops it during searches.
