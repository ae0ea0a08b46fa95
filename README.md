# Admission offer round coordinator
This program places a school district's pupils in its schools. The district runs it as a TCP server, and gives it each school's number of seats and each pupil's ranking of the schools. The schools connect to it and say whom they'll take. It ends with a report of who goes where.

It works in rounds, by a method called deferred acceptance. In each round, every unplaced pupil applies to their favorite school that hasn't rejected them. Each school considers those newcomers alongside the pupils that it already holds, keeps its favorites and rejects the rest. A school can answer each round by hand, or lodge a *standing order*, which is its own ranking of pupils and answers for it. When nobody has an application left to make, the holds become final.

- If you're new here, [try it](#try-it) on two schools and two pupils.
- If you run the server, read [For a district](#for-a-district).
- If you answer for a school, read [For a school](#for-a-school).
- To see how far you can rely on it, read [What's proved](#whats-proved) and [What's only tested](#whats-only-tested).
- To change it, start with AGENTS.md. NOTES.md has the finer rules.

## Try it
Run this in bash, from the project's top folder. North and south have one seat each, and ann and bo both want north. Both schools prefer ann.

```bash
stet build
mkdir run && cd run

# The district writes its three files, and starts the server.
printf 'school,capacity\nnorth,1\nsouth,1\n' > schools.csv
printf 'pupil,ranking\nann,north south\nbo,north south\n' > pupils.csv
printf 'north 0 north-example-token\nsouth 0 south-example-token\n' > tokens.txt
../tmp/main --listen 127.0.0.1:9000 --schools schools.csv --pupils pupils.csv \
  --tokens tokens.txt --report report.csv 2> server.log &
sleep 2

# Each school signs in, lodges the order ann, bo, and reads up to LODGED.
for school in north south; do
  exec 3<> /dev/tcp/127.0.0.1/9000
  printf '%s\n' "HELLO $school $school-example-token" ORDER 'RANK ann bo' 'LODGE 2' >&3
  sed '/^LODGED/q' <&3
  exec 3>&-
done

# The orders answer every round. The district reads the report, and stops the server.
sleep 2
cat report.csv
kill $!
```

After the build's own lines, it prints this:

```text
listening on 127.0.0.1:9000
WELCOME north
ROUND 1 1 2
NEW ann
NEW bo
ORDERING
RANKED 2
LODGED 2
WELCOME south
ROUND 1 1 0
ORDERING
RANKED 2
LODGED 2
pupil,school,choice
ann,north,1
bo,south,2
```

The last three lines are the report. North kept ann and rejected bo, who went on to south, their second choice. To run it again, remove the folder run.

## For a district
### Preparing the files
| Option | What it gives |
|-|-|
| `--listen` | The address and port where schools connect. |
| `--schools` | A CSV file with the columns `school` and `capacity`. |
| `--pupils` | A CSV file with the columns `pupil` and `ranking`. A ranking lists schools with the favorite first, and spaces between them. It may leave some out, or be empty. |
| `--tokens` | A file with a line `SCHOOL 0 TOKEN` for every school. A token is the school's password, and should be at least 16 random bytes in hex. The 0 isn't used. |
| `--report` | Where to write the final places. |
| `--data` | The folder for saved answers and orders, which is data by default. |
| `--stall-timeout` | How long a school may be silent partway through an answer or an order, which is 60s by default. |

A school's or a pupil's id is 1 to 64 ASCII letters, digits, dots, dashes or underscores, and begins with a letter or digit. The CSV files may have other columns, such as a pupil's name, and those are ignored.

A mistake in an option or a file stops the start with exit code 2, and the message says what's wrong. Nobody may be listed twice, and a ranking can't repeat a school or name an unknown one. No cell or heading may have a line break in it, even in a column that's ignored. Two ditto marks (`"`) make such a cell, and the message then names the file and the line where that row begins.

A file that's cut short may still load. So before it listens, each start logs what it loaded, as in `loaded 2 schools, 2 seats and 2 pupils, 0 with no choices`.

**Check the files and those totals before you hand out tokens.** The schools, capacities, pupils and rankings are fixed when any school first signs in. After that, changing or reordering them stops the start. Put the files back, or start over with a new data folder and tell every school to discard its list. Tokens can be changed at any restart.

### Running the rounds
Every school has to confirm every round, by hand or by its order, even if it has no applicants. So one absent school can hold up the whole district. Every ten minutes, the log names the schools that a round is waiting for. Confirmed answers and orders are saved, so you can restart the server at any point.

The log shows each lodging and each confirmation, and says `by its order` of those that an order gave. It leaves out an order's confirmation where the school has no newcomers and rejects nobody. A save that got `BYE unavailable` may count after a restart, with no confirmation or lodging in the log.

Rounds go quickly once every school has a full order. A city of 80,001 pupils and 400 schools of 200 seats needs some 34,000 rounds, which take about 5 seconds. A round takes longer if the schools that get newcomers are larger.

### The report
Once places are final, the server writes the report, and keeps telling schools their pupils until you stop it. Each pupil has a row, with their school and which of their choices it was. Those two cells are empty if they have no place.

A new `--report` path that can't work stops the start: a folder, a path in a missing folder, or one that may not be written. It may be a link to a file that's yet to be written. If a path goes bad after it was accepted, the server keeps trying to write there, and can still be restarted. But no start accepts a path that leads to an input file or into the data folder, or that can't be looked up, as with a loop of links.

### If the data is lost
Running the admissions again could give a pupil a second place. So if the report's path holds a file that isn't empty, and the saved answers don't lead to final places, the start stops with exit code 2 and leaves that file alone. Restore the data, in place of the whole folder, since the refused start may have made a new one. Or, to start over, move the file away. A report on a disk that isn't mounted can't be seen, so older data would then go unnoticed.

Where there's no report, the server only notices a lost data folder if the environment has `DATA_THERE=1`, and otherwise starts at round 1. So set that after the first start. Even then, an older or cut-short copy of a killed server's folder can go unnoticed.

### What the server doesn't guard against
- Nothing is encrypted, so on a network that you don't trust, put a TLS tunnel in front.
- Wrong tokens from a local address, as through a tunnel, aren't slowed or logged. So a short token can be guessed.
- Replacing a leaked token leaves in force any order that was lodged with it, so have the school lodge again.
- One school's connections can fill the server, and each unfinished order can take 11 MB of memory. A saved order takes about 7 MB on disk and 12 MB in memory at worst, when its ids are long and no pupil's.
- By timing replies, a school can tell whether a pupil ranked it. It can also infer that a pupil who's new in round n ranked it no lower than nth.

## For a school
The district gives you the server's address, your school's id and a token. Connect over TCP, and sign in with `HELLO`. Each message is a line of words, of at most 4,096 bytes. Every round waits for your answer, so either give each one by hand, or lodge a [standing order](#standing-orders) and hang up.

### Answering by hand
This is the district of the first example, and `>` marks what north sends. South has to confirm both rounds too, and keeps bo in the second.

    > HELLO north north-example-token
    WELCOME north
    ROUND 1 1 2
    NEW ann
    NEW bo
    > BEGIN 1
    BEGUN 1
    > KEEP ann
    KEPT 1
    > CONFIRM 1
    CONFIRMED 1
    ROUND 2 1 1
    HELD ann
    > BEGIN 2
    BEGUN 2
    > KEEP ann
    KEPT 1
    > CONFIRM 1
    CONFIRMED 2
    FINAL 1
    PLACED ann

| The school sends | The reply | Meaning |
|-|-|-|
| `HELLO school token` | `WELCOME school` | This comes first, and has to begin within 10 seconds. |
| `BEGIN round` | `BEGUN round` | Starts an answer, and drops any unfinished one. |
| `KEEP pupil…` | `KEPT total` | Adds pupils to it. Held pupils have to be named again. |
| `DECLINE pupil…` | `DECLINED total` | Turns applicants away by name, whether they're new or held. It takes no seat, and may come before or after any `KEEP`. |
| `CONFIRM total` | `CONFIRMED round` | Ends the answer, and rejects every applicant that it didn't keep. The total counts only those kept. If that leaves a seat empty, each of the others has to have been declined. A full school needn't decline anyone. |

A rejection is for good. A school may decline or bar a pupil whom it held, but the seat that this frees calls nobody back. So a school can end with an empty seat that a pupil whom it rejected earlier would have liked.

After the welcome, after `LODGED`, and whenever a round opens, the server sends one of these:

| Notice | Meaning |
|-|-|
| `ROUND round capacity count` | A line `NEW pupil` or `HELD pupil` follows for each applicant. The school may take as long as it needs to begin, connected or not. |
| `WAITING round` | The school has already confirmed this round, or its order answers it. It may miss this for a round that has already closed. |
| `FINAL count` | A line `PLACED pupil` follows for each admitted pupil, and the connection closes. |

A refused command gets `REFUSED reason` and **drops the whole answer or order**, so the school has to begin again. The reason is `over_capacity`, `not_applicant`, `repeated`, `too_many`, `wrong_count`, `seats_free` (a seat is empty, and an applicant is neither kept nor declined), `wrong_round`, `not_begun`, `already_confirmed` or `cannot_extend`.

`BYE reason` closes the connection, which also drops an unfinished answer or order. The reason is `denied`, `bad_command`, `too_long`, `timeout`, `full`, `shutdown` or `unavailable` (the answer, the order or the district's first sign-in, couldn't be saved for certain). If a `CONFIRM` gets no `CONFIRMED`, reconnect: if the same `ROUND` comes again, answer it again. The first answer may still have been on its way to the disk. Then that's the one that counts, and the second is refused.

### Standing orders
A school that knows its priorities can give them once, in any round, whether or not it has confirmed. In the example above, north could send this and hang up:

    > ORDER
    ORDERING
    > RANK ann bo
    RANKED 2
    > LODGE 2
    LODGED 2
    WAITING 1

| The school sends | The reply | Meaning |
|-|-|-|
| `ORDER` | `ORDERING` | Starts an empty order. |
| `EXTEND` | `EXTENDING ranked barred` | Starts from the school's lodged order instead, and gives its two totals. |
| `RANK pupil…` | `RANKED total` | Adds pupils to its end, best first. |
| `BAR pupil…` | `BARRED total` | Names pupils whom the school won't admit. |
| `LODGE total` | `LODGED total` | Saves it, in place of any earlier order. The total counts only those ranked. |

- Any well-formed id is accepted, even one that's no pupil's. A malformed one is a bad command. An id can't be named twice (`repeated`), and an order names 100,000 at most, ranked and barred together (`too_many`).
- A connection has one unfinished answer or order at most. `BEGIN`, `ORDER` and `EXTEND` each drop either, even if they're refused, and the other kind's commands get `not_begun`. A round's closing doesn't drop an unfinished order. If one is dropped, the earlier order stands.
- An order **covers** a round if it ranks or bars each of the school's applicants, new and held. It then keeps the best ranked, up to the capacity, and rejects the rest. That's the school's confirmation, and those it bars count as declined by name.
- It answers as soon as such a round opens, whether the school is connected or not, and when it's lodged if the school hasn't confirmed. The school gets `WAITING`, and can't answer that round by hand. If the answer can't be saved, the round waits and the server tries again.
- While orders cover one round after another, many are saved together, and a school may get no `WAITING` for most of them.
- For a round that isn't covered, the school gets `ROUND`, and answers by hand, extends its order or lodges a fuller one. Its order stays for later rounds.
- Once `LODGED` is sent, the earlier order gives no more answers, and those that it gave stand. To go back to answering by hand, lodge an empty order, which covers only rounds with no applicants.
- If a `LODGE` gets no `LODGED`, either order may be in force, so reconnect and lodge it again.
- A school that nobody ranked can lodge an empty order, to spare it every round.
- Read the replies while you send a very large order. Otherwise both sides may wait until the connection is reset, and nothing is lodged.
- If your token has leaked, lodge again once it's replaced, since any order that was lodged with it stays in force.

### Adding to an order
If a round brings cy, whom north's order doesn't name, north needn't send it all again:

    > EXTEND
    EXTENDING 2 0
    > RANK cy
    RANKED 3
    > LODGE 3
    LODGED 3

- `RANK` adds pupils after those already ranked, and `BAR` bars more. The result is an order like any other, and can be extended in its turn. To move a pupil or lift a bar, use `ORDER`.
- The totals, `repeated` and `too_many` go by the whole order, and so does the log.
- A school may extend in any round, on any connection and after a restart, even if its order is empty.
- `EXTEND` gets `cannot_extend` if the school has no order, or has one that was saved by a build from before this command. That one still answers as it did. Send it once more with `ORDER`, and it can be extended from then on.
- `LODGE` gets `cannot_extend` if the school has lodged an order on another connection since the `EXTEND`, even the same ids. That order stands, so start again from it.

If an extension's `LODGE` gets no `LODGED`, it may still be on its way to the disk. So `EXTENDING` can show the old totals for an extension that then counts, and **only `LODGED` settles it.** To be sure:
1. Reconnect, and send `EXTEND`.
2. If the totals are still the old ones, send the extension's `RANK` and `BAR` lines again.
3. Send `LODGE`, whatever the totals were.
4. After `REFUSED cannot_extend`, repeat those steps, until you get `LODGED`.

## What's proved
Stet's prover has shown that the rules below hold for any district and any answers. Above all, no pupil holds two places or skips a choice, and a round closes only when every school has confirmed.

The proofs take the word of Stet's libraries for what the store, the listener, the token check and the CSV code do. Where a rule names a command, it starts once the line has been recognized as that command. `stet prove --list-claims` has the exact claims.

**The files**
- Each row that the CSV reader returns becomes one school or pupil. A ranking is kept whole and in order, and is refused exactly when it repeats a school or names an unknown one. Nobody is listed twice.
- No school is sent a welcome or a notice until the files are fixed, by a saved sign-in or answer. From then on, the server only starts if their schools and pupils have the same fingerprint (a hash) as before. A `HELLO` that's denied saves nothing.

**A report that's already there**
- Unless its saved answers lead to final places, the server only listens if it found no file at the report's path, or an empty one. That it also refuses a report with places in it when no pupil has a choice is only tested.

**An answer by hand**
- `BEGIN` starts an empty answer, even over an unfinished one. `KEEP` keeps and `DECLINE` declines just the pupils whom it names. Either is accepted exactly when each is an applicant, isn't named twice in the answer and, for `KEEP`, has a seat. A command that's refused leaves no unfinished answer behind.
- Only a `CONFIRM` with the right total saves an answer by hand. What's saved is that the school rejects, in that round, just the applicants that it didn't keep. `CONFIRMED` is sent only once the store says that they're saved.
- An answer that leaves a seat empty is saved only if it has declined by name each pupil that it rejects. With the right total, no other answer is refused for free seats. This doesn't cover answers that were saved before there was a `DECLINE`.
- A school's first answer to a round, by hand or by its order, is the only one that's saved, and it's never changed or removed.

**An order**
- `ORDER` starts an empty order. `EXTEND` starts from the school's own saved one and gives its totals, unless there's none or it's from an earlier build.
- `RANK` and `BAR` add just the ids that they name, in that order. Either is accepted exactly when the whole order names no id twice, and no more than 100,000. A refusal leaves no unfinished order behind. That one survives a round's closing is only tested.
- Only a `LODGE` with the right total saves an order. For each pupil who could apply to the school, it saves just what the school said. `LODGED` is sent only once the store says that it's saved. An order is only ever replaced by its own school's, and never removed.
- An extension is saved only over the very order that it began from. Each pupil who could apply to the school keeps their position, or stays barred. Every other id stays in the order, and still counts in its totals.
- However many times an order has been extended, it covers the same rounds and rejects the same pupils as if its ids had been sent whole.
- An order covers a round exactly when the school named each applicant, and answers no other. It never keeps a pupil whom it bars. It rejects anyone else only if it fills every seat with pupils who were listed before them.
- If a school lodges an order before it has confirmed the open round, its answer is saved too: the earlier order's if that covers the round, or else the new one's if that does.
- When the server asks the orders to answer a round, each one that covers it does, unless its school has confirmed. That it asks as each round opens, and again after a failure, is only tested.
- When orders answer several rounds in one save, each is the round that the answers before it lead to. Every school's order covers it, and a school with no newcomers, whose order isn't asked, gets the very answer that it would have given.
- For a round that its saved order covers, a school's notice is `WAITING`, its `BEGIN` is refused, and no answer by hand is saved.

**The rounds**
- A pupil starts at their first choice, and moves only to the very next one, exactly when their school's saved answer for that round rejects them. Otherwise they're held where they are. So every school that they've moved past has confirmed that it rejects them.
- In each round, a pupil is on at most one school's list, so nobody holds two places.
- No school holds more pupils than its capacity. That relies on each saved answer fitting its school, which is proved when it's confirmed or an order gives it, and checked again at run time when its round closes.
- The server starts where its saved answers leave off: in the first round that lacks an answer, or with places final. After that it only moves on from a round when every school has a saved answer for it, and opens the round that those answers lead to. That it does so promptly, and that each connection then hears of it, is only tested.
- Places are final exactly when each pupil is held or has no choice left. The report isn't written before that, and its text has one row for each pupil, with the place that they hold and which choice it was. A `FINAL` notice lists just the pupils that its school holds.

**Who sees what**
- A connection is taken for a school only if its `HELLO` names that school, and the token check says that its token is that school's. Until then it's sent nothing but a `BYE`. After that it gets only that school's notices, and answers only for that school.
- A notice depends only on the round's number, whether places are final, whether the school still has to answer, its capacity and its own applicants. Of those it shows just their ids, in the file's order, and whether they're held.
- The words of a reply to `KEEP` or `DECLINE` depend only on the school's own applicants, capacity and answer so far. So they can't reveal a ranking, or whether someone who didn't apply exists.
- The words of a reply to `ORDER`, `EXTEND`, `RANK` or `BAR` depend only on the ids that the school has sent, and whether it has an order that can be extended. So they can't reveal whether an id is a pupil's, or how anyone ranked the school.
- The same goes for `LODGE`, unless the order can't be saved or it gets `cannot_extend`. Only an extension can get that. That it does exactly when the school has lodged again since the `EXTEND`, even the same ids, is only tested.
- **How long a reply takes isn't covered, and it does leak:** by timing many `RANK`s, a school can tell whether a pupil ranked it.

## What's only tested
Tests cover these jobs, and no proof does:
- Reading the files as CSV, so that each line is a row, and refusing a cell with a line break.
- Refusing a report path that can't work, and that a refused start changes no report, answer or order.
- Loading the tokens, and recognizing which command a line is, if any.
- That changed or reordered files have another fingerprint. Refusing them relies on this, and so do the proofs about rounds, since saved answers name pupils and schools by position.
- Timeouts, disconnections and shutdowns, and that a school can get into a server that's full of idle connections (test/crowd.stet).
- What the log says, what `WELCOME` and most `BYE` lines say, that `REFUSED` gives the latest command's reason, and that a notice follows `LODGED`.
- That an order reads back whole after a restart, which the proofs about extending it rely on, and that orders from an earlier build answer as they did.
- That the first sign-in and each acknowledged answer or order survive a crash, a power loss or a bad disk, and that the report does get written, over nothing that the server needs.

The whole server is compared with a plain version, reply for reply, on random districts whose schools lodge and extend orders, make mistakes, stall and hang up while the power fails. The rounds are also compared with a version of the algorithm that has none.

test/city_by_hand.stet runs 80,000 pupils and 400 schools through the built server. test/city_by_orders.stet does the same with every school lodging an order of all 80,000, half of them in two parts. Each compares the report with plain deferred acceptance, and checks that it's stable: no pupil and school would both prefer each other. test/tight_city.py, which needs Python 3, runs the city of 80,001 pupils. It checks the places against plain deferred acceptance, with and without a kill, and that the report takes under a minute, the log under 50 MB and a restart under 10 seconds.

To check all of this yourself, run `stet prove --thorough` and `stet test --thorough --scripts`.
