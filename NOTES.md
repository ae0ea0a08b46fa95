# Notes

## Rules that must always hold
1. No pupil ever holds two places, or is before two schools at once.
2. No pupil skips a choice. They move down their ranking one school at a time, and only when that school has confirmed that it rejects them.
3. No school holds more pupils than it has seats, or anyone who didn't apply to it.
4. A round closes only when every school has confirmed, and places are final exactly when nobody has an application left to make.
5. An unfinished answer or order counts for nothing, and the school can begin again. One that the server has acknowledged is never lost, and an acknowledged answer is never changed.
6. A school rejects a pupil only if it turns them away by name, with `DECLINE` or `BAR`, or fills every seat. An order has to fill them with pupils whom it ranks higher.
7. An extension only adds: whoever was ranked keeps their position, and whoever was barred stays barred. The order then answers just as it would if the school had sent it whole.
8. Only a school itself can see its applicants or answer for them.
9. No reply to `ORDER`, `EXTEND`, `RANK`, `BAR` or `LODGE` reveals whether an id is a pupil's, or how anyone ranked the school.
10. Once any school has been sent a notice, the server never runs on that data with different schools or pupils.
11. A restart never runs the admissions again over a report, and a start that's refused leaves the report, and every saved answer and order, as they were.
12. Each pupil on a line of the pupils' file has a row in the report, or the server doesn't start.

## Other rules
These are the ones that neither SPEC.md nor README.md gives.

**The files**
- The server doesn't start if two schools share a token, or a token has no school.
- Nor does it if a CSV column with no heading has anything in it, since that may be the rest of a ranking or a capacity.
- A school may have several tokens, and any of them will do. A token of under 16 bytes is accepted, with a warning in the log.
- A line break in a cell is an LF or a CR.
- The log's line of totals has the same words for any numbers, as in `1 schools`.
- After a `BYE unavailable` in place of the first `WELCOME`, the files may or may not be fixed.
- Data from before sign-ins were saved is fixed if it has an answer, and otherwise at the next sign-in.

**Connections**
- A school may have several connections, each with its own unfinished answer or order. Once it has confirmed, by hand or by its order, its other answers are refused at their `CONFIRM`, or dropped when the round closes.
- Of the orders that a school lodges on several connections, the last to be saved stands. Only the connection that lodged it is sent a notice.
- When the server has no room for another connection, a new caller takes the place of one that has been quiet for 5 seconds and isn't partway through an answer or an order. That one gets `BYE timeout`, and can reconnect. If there's none, the caller gets `BYE full`.
- A line that has been started has at most 30 seconds to arrive in full, however long the stall timeout is.

**Answers and orders**
- A `CONFIRM` is checked for `wrong_count`, then `seats_free`, then `already_confirmed`. A `LODGE` is checked for `wrong_count`, and then `cannot_extend`.
- Rounds that orders answer in one save are saved all or not at all. Their confirmations are logged first, and then that each round is closed. An order that's lodged during that save changes none of them.
- The tries to save an order's answer are a second apart.
- An order that's unfinished when places become final is dropped, since `FINAL` closes the connection.

**The report**
- Schools are told their final pupils without waiting for the report. The tries to save it are 10 seconds apart, and it's saved again at each later start.
- A report path is new unless it's the one that the latest start accepted. So any path is new on data from a build that didn't check them.
- If no pupil has a choice, places are final with no saved answer. The server then doesn't start over a report that gives anyone a place, since the data must have been lost and the files changed (rule 11). It replaces any other file.
- A file that's put at the report's path while the server runs is replaced once places are final.
