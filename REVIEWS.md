# Reviews

## 2027-01-06, at 8099a39
I found no wrong place, no panic, and no answer or order lost by a kill or a shutdown. I tried these on the built server:
- 727 random districts, with three connections for each school racing to answer, lodge and extend, through 1,226 kills and shutdowns. Each report and `FINAL` matched a separate deferred acceptance.
- Some 45 odd CSV files, odd and longest lines, stalls across a round's closing, and an order of 100,000 ids of 64 bytes, extended after a restart.
- Data files cut short, altered, removed, or replaced while in use, a second server on the same data, and report paths through links.
- Districts of up to 82,000 pupils with about as many seats, and the gaps that README.md and NOTES.md name.

### Bugs
**1. A city with slightly fewer seats than pupils takes many minutes to place, though every school has a full order.**

Input: 400 schools of 200 seats and 80,001 pupils, who each rank 12 schools at random. That's the size of test/city.stet, with more seats. Each school lodges all who ranked it, in a random order, and hangs up. In Python, with `R = random.Random(1)`, each ranking is `R.sample(schools, 12)`, and then each school's list gets `R.shuffle`.

Right answer: the report within seconds of the last `LODGED`, since no school is being waited for. A plain deferred acceptance in Python gives the same places in 1 second. Such a district does need tens of thousands of rounds, but in most of them hardly anyone moves.

What it did: the right report after 9 minutes, with an 859 MB log. A restart then took 48 seconds to listen. It depends on how close the seats are to the pupils, and on how long the rankings are:

| Pupils | Seats | Choices | Rounds | Time to the report | Log | Restart |
|-|-|-|-|-|-|-|
| 80,000 | 80,000 | 12 | 613 | 12 s | 15 MB | 1 s |
| 80,001 | 80,000 | 12 | 33,861 | 9 min | 859 MB | 48 s |
| 82,000 | 80,000 | 20 | 493 | 9 s | 12 MB | |
| 80,100 | 80,000 | 20 | 4,690 | 69 s | 117 MB | |
| 80,001 | 80,000 | 20 | over 88,000 | none when stopped at 25 min | 2.2 GB | 154 s |
| 20,001 | 20,000 | all 100 | 179,893 | 13 min | 1.1 GB | 60 s |

The first two rows ran alone, and the rest beside other runs, on four cores.

**2. (Minor) A report that's linked into the data folder is accepted, and then stops every restart.**

Input: run `ln -s data/report.csv report.csv` before the first start, and pass `--report report.csv`. The pupils' file has just `ann,`, so places are final at once.

Right answer: exit code 2 at the first start. NOTES.md says that the server doesn't start if the path is in the folder for saved answers, and a link to a file that's already there is refused.

What it did: it started, and wrote data/report.csv. The next start, with the same files and options, exited with 2: `--report has to be outside data`. Nothing was lost.

### For the owner to decide
Each is a gap that README.md or NOTES.md names, or that lies in the store. I saw each one happen.
1. **A school can tell by timing whether a pupil ranked it,** before they apply, which is what rule 12 is there to hide. In a district of 80,000, I sent `ORDER` and `RANK id` in batches of 2,000 pairs, 100 batches for each id, and took each id's eleventh fastest. For 20 pupils who had ranked the school sixth, a pair took 659 to 679 ns. For 20 who hadn't ranked it, it took 766 to 832 ns, so all 40 were told apart. Ids that are no pupil's took 669 to 690 ns. It took 10 seconds in all, and nothing is saved. This was over loopback, with pupils from the last three quarters of the file. A real network would need more tries.
2. **One school can lock out the others, or use up the memory.** With a limit of 256 open files, north held 160 connections that had each sent `ORDER`, and south got `BYE full`. And 100 of north's connections, each with an unfinished order of 100,000 long ids, took 1.1 GB. README.md's 12 MB for each school counts only its saved order.
3. **A lost data folder runs the admissions again, unless `DATA_THERE=1` is set.** North had been told `PLACED ann`. After a restart without the folder it got `ROUND 1`, while the old report stayed in place. It answered differently, and south was told `PLACED ann` too.
4. **After a kill, a data file that has lost its end opens without the answers that were there,** even with `DATA_THERE=1`. With data/state.1 cut at the end of a line, north got `ROUND 1` again after `CONFIRMED 1`, and the log had no warning. A bad copy of a killed server's folder could do that. After a clean stop, every cut that lost an answer was refused with exit code 4.
5. **A pupil can be left with no place while their first choice has an empty seat.** Ann and bo both rank north and then south, which have one seat each, and south prefers ann. North keeps ann in round 1 and declines her in round 2. Bo ends with no place, and north with nobody.
6. **Some damage to the pupils' file goes unnoticed, since it's still valid CSV.** If the file is cut off after `bo,`, bo has no choices. If two rows have a ditto mark (`"`) in an ignored last column, the second of those pupils disappears. The server doesn't say how many pupils it loaded, and the first sign-in fixes the files.

## 2027-01-06, a second review, at 0b9da39
The code hasn't changed since the review above, so its bugs and gaps are still open, and I looked elsewhere. I found one minor bug, and no wrong place, no panic, and no acknowledged answer or order lost. I tried these on the built server. In the first four, each report matched a separate deferred acceptance.
- **A failing disk:** 200 random districts, with strace making writes and syncs fail as on a full, read-only or broken disk. Schools got `BYE unavailable` 294 times, and tried again.
- **Upgrades:** 60 districts taken through up to three earlier builds. In 46, this build was killed as it first opened the data. Two earlier builds were then given newer data, and refused it.
- **Large orders, extended again and again:** 715 extensions of five orders of 50,000 ids, through 80 kills, which was enough to make the store rewrite its files.
- **Other shapes of district:** 500,000 pupils with 8,000 schools, 2 million with 50, and 20,000 who each rank all of 1,000. Each took under 40 seconds.
- A different answer after one that couldn't be saved, a shutdown during a slow save, a paused process, a takeover by a second process, and low memory limits.
- 20 odd token files or sign-ins, ids such as `007`, `none` and `HELLO`, and odd values of `--report`, `--data` and `--stall-timeout`.
- Half-closed connections, 300 strangers on a full server, a slow reader of a long `FINAL`, and schools that were silent for 20 minutes.

### Bugs
**1. (Minor) After a `LODGE` with no reply, `EXTENDING` can show the old totals, though the extension goes on to count.**

Input: north has 2 seats and south has 1. Ann ranks north, and di ranks north and then south. North lodges ann alone, sends `EXTEND` and `BAR di`, and reads the replies. It sends `LODGE 1`, and closes the connection without reading. It reconnects at once, and sends `HELLO` and `EXTEND` together. Later, south lodges di.

Right answer: `EXTENDING 1 1`, or else `EXTENDING 1 0` with the bar never counting. README.md says: "If an extension's `LODGE` gets no reply, reconnect, and the totals in `EXTENDING` show whether it has been saved." It warns that a `CONFIRM` may still be on its way to the disk, but not that an extension may.

What it did: it said `EXTENDING 1 0`, and then the bar rejected di, whose row was `di,south,2`. That happened in 30 runs of 30, with no fault injected. The totals are behind only while the save lasts: they were right if north waited 50 ms, but with syncs slowed to 3 seconds they were still behind after one. A school that carries on does find out, since `RANK di`, `LODGE 2` gets `cannot_extend`. One that only reads the totals doesn't.

With a failing disk they can mislead for much longer. I made `fdatasync`, `fsync` and `ftruncate` fail with EIO from just before that `LODGE 1`, which got `BYE unavailable`. Thirty seconds later, north was sent `ROUND 1 2 2` and `EXTENDING 1 0`. After a shutdown, and a restart on a sound disk, it was sent `WAITING 1` and `EXTENDING 1 1`, and di had been rejected. The log said that the order "may or may not have been saved". It never showed that lodging or north's confirmation of round 1, though README.md says that it shows each.

### For the owner to decide
I saw each of these happen.
1. **Replacing a leaked token leaves in force any order that was lodged with it.** With north's token, I lodged an order that bars ann, who hadn't yet applied there. After a restart with a new token, the old one was denied, but that order rejected ann in round 2. She got no place, and north's seat stayed empty. On its new token, north was sent only `WAITING 1`, `WAITING 2` and `FINAL 0`. A school can't read its order back, apart from the totals, and README.md doesn't say to lodge again after a leak.
2. **A short token can be guessed at full speed from a local address.** NOTES.md accepts one under 16 bytes, with a warning. North's was `73519`, and counting up from `00000` over loopback signed in after 5 seconds. The log showed none of the 73,519 wrong tries. `stet doc auth_throttle` says that only public addresses are slowed, so nobody would be behind the TLS tunnel that README.md advises.
3. **A school that nobody ranked still has to answer every round.** With 3,000 pupils, and 25 schools of 120 seats that had all lodged full orders, a 26th that was in no ranking had to confirm 62 empty rounds by hand. An empty order would spare it that, but until it does one or the other, the district waits.
4. **A report path that can't be written is only noticed once places are final.** The server starts if `--report` is a folder, or is in one that doesn't exist. When I created the missing folder, the next try wrote the report.
5. **A school that sends the very largest order before it reads any reply can be cut off.** With 100,000 ids of 64 bytes, one to a line, both sides waited for 60 seconds. Then the connection was reset with no `BYE`, and nothing was lodged. It took under a second with 80,000 ids, with two to a line, or when the school read as it sent. README.md doesn't say that a school has to keep reading.
