# Admission offer round coordinator
A TCP server that places a district's pupils by deferred acceptance. In each round, every unplaced pupil applies to their favorite school that hasn't rejected them, and every school says whom it keeps. When nobody has an application left to make, the holds become final and the server writes a report. Confirmed answers are saved, so it can be restarted at any point.

## Running it
Build it with `stet build`, which writes tmp/main. Then:

    mkdir -p run && cd run
    printf 'school,capacity\nnorth,1\nsouth,1\n' > schools.csv
    printf 'pupil,ranking\nann,north south\nbo,north south\n' > pupils.csv
    printf 'north 0 north-example-token\nsouth 0 south-example-token\n' > tokens.txt
    ../tmp/main --listen 127.0.0.1:9000 --schools schools.csv --pupils pupils.csv \
      --tokens tokens.txt --report report.csv

- A ranking lists schools with the favorite first. It may leave some out, or be empty.
- An id is 1 to 64 ASCII letters, digits, dots, dashes or underscores, and begins with a letter or digit.
- Each school needs a token, which should be at least 16 random bytes in hex. The 0 isn't used. Nothing is encrypted, so on a network that you don't trust, put a TLS tunnel in front.
- `--data` is the folder for saved answers (data by default), and `--stall-timeout` is how long a school may be silent partway through an answer (60s).

The log shows each confirmation, and every ten minutes it names the schools that a round is waiting for. Once places are final, the server keeps telling schools their pupils until you stop it. The report has a row for each pupil, whose last two cells are empty if they have no place:

    pupil,school,choice
    ann,north,1
    bo,south,2

## The protocol
Each message is a line of words, of at most 4,096 bytes. Here `>` marks what north sends. South has to confirm both rounds too, and keeps bo in the second.

    > HELLO north north-example-token
    WELCOME north
    ROUND 1 1 2
    NEW ann
    NEW bo
    > BEGIN 1
    BEGUN 1
    > KEEP ann
    KEPT 1
    > CONFIRM 1
    CONFIRMED 1
    ROUND 2 1 1
    HELD ann
    > BEGIN 2
    BEGUN 2
    > KEEP ann
    KEPT 1
    > CONFIRM 1
    CONFIRMED 2
    FINAL 1
    PLACED ann

| The school sends | The reply | Meaning |
|-|-|-|
| `HELLO school token` | `WELCOME school` | This comes first, within 10 seconds. |
| `BEGIN round` | `BEGUN round` | Starts an answer, and drops any unfinished one. |
| `KEEP pupil…` | `KEPT total` | Adds pupils to it. Held pupils have to be named again. |
| `CONFIRM total` | `CONFIRMED round` | Ends it, and rejects every applicant that it didn't keep. |

After the welcome, and whenever a round opens, the server sends one of these:

| Notice | Meaning |
|-|-|
| `ROUND round capacity count` | A line `NEW pupil` or `HELD pupil` follows for each applicant. The school may take as long as it needs to begin, connected or not. |
| `WAITING round` | The school has already confirmed this round. |
| `FINAL count` | A line `PLACED pupil` follows for each admitted pupil, and the connection closes. |

A refused command gets `REFUSED reason` and **drops the whole answer**, so the school has to begin again. The reason is `over_capacity`, `not_applicant`, `repeated`, `wrong_count`, `wrong_round`, `not_begun` or `already_confirmed`.

`BYE reason` closes the connection, which also drops an unfinished answer. The reason is `denied`, `bad_command`, `too_long`, `timeout`, `full`, `shutdown` or `unavailable` (the answer couldn't be saved for certain). If a `CONFIRM` gets no `CONFIRMED`, reconnect: if the same `ROUND` comes again, answer it again. The first answer may still have been on its way to the disk. Then that's the one that counts, and the second is refused.

## What's proved
These are about the functions that work out rounds and check answers, for any district and any answers.
- In each round, a pupil is on at most one school's list, so nobody holds two places.
- A pupil starts at their first choice, and moves only to the very next one, exactly when their school's answer rejects them. Otherwise they're held where they are.
- No school holds more pupils than its capacity. That relies on each saved answer fitting its school, which is proved when it's confirmed, and checked again at run time when its round closes.
- A school can keep a pupil exactly when they're one of its applicants, it hasn't named them yet, and it has a seat left. Its finished answer rejects exactly the other applicants.
- A command that's refused leaves no unfinished answer behind.
- The next round is worked out only when every school has a saved answer, and a saved answer is never changed or removed.
- Places are final exactly when each pupil is held or has no choice left, and the report isn't written before that.

## What's only tested
Reading the files, signing in, the protocol's text, the report's contents, timeouts and disconnections are only tested. So is that answers are read back as they were saved, and that an acknowledged one survives a crash, a power loss or a bad disk. The rounds are compared with a version of the algorithm that has none. test/city.stet runs 80,000 pupils and 400 schools through the built server, in about 7 seconds, and checks that the result is stable: no pupil and school would both prefer each other.
