# Notes

## Open questions about the spec
- Should a restart be refused if the report's path has gone bad since an earlier start accepted it? For now it isn't: the server serves the schools, and keeps trying to write the report. The price is that a report on a disk that isn't mounted can't be seen, so an older copy of the data would then go unnoticed (rule 15). A path that's new at a restart is checked as at the first start, and so is any path on data from a build that didn't check them.

## Rules that must always hold
1. No pupil ever holds two places, or is before two schools at once.
2. No pupil skips a choice. They move down their ranking one school at a time, and only when that school has confirmed that it rejects them.
3. No school holds more pupils than it has seats, or anyone who didn't apply to it.
4. A round closes only when every school has confirmed, and places are final exactly when nobody has an application left to make.
5. An answer that isn't confirmed counts for nothing, and the school can answer again.
6. An answer that the server has acknowledged is never lost or changed.
7. Only a school itself can see its applicants or answer for them.
8. A school whose answer leaves a seat empty rejects only pupils whom that answer has declined by name. An order declines those that it bars.
9. Once any school has been sent a notice, the server never runs on that data with different schools or pupils.
10. An order rejects a pupil only if it bars them, or fills every seat with pupils whom it ranks higher.
11. An acknowledged order is never lost, and an unfinished one counts for nothing.
12. No reply to `ORDER`, `EXTEND`, `RANK`, `BAR` or `LODGE` reveals whether an id is a pupil's, or how anyone ranked the school.
13. An extension only adds: whoever was ranked keeps their position, and whoever was barred stays barred.
14. An extended order answers just as it would if the school had sent it whole.
15. A restart never runs the admissions again over a report.
16. A start that's refused leaves the report, and every saved answer and order, as they were.
17. Each pupil on a line of the pupils' file has a row in the report, or the server doesn't start.

## Other rules
- Every school confirms every round, by hand or by its order, even with no newcomers or no applicants. So one absent school holds up the whole district, unless its order covers the round.
- A school may have several connections, each with its own unfinished answer. The first to confirm counts, and the others are refused, or dropped when the round closes. There's no limit on one school's connections, apart from the server's own.
- Of the orders that a school lodges on several connections, the last to be saved stands. Only the connection that lodged it is sent a notice. If the order answers the round, an unfinished answer on another connection is refused at its `CONFIRM`, as after any other confirmation.
- An extension can only replace the order that it began from, or it could undo what another connection had ranked or barred (rule 13). So if the school has lodged anything since the `EXTEND`, even the same ids again, the `LODGE` gets `cannot_extend`. That's checked after `wrong_count`.
- An order that was saved before there was an `EXTEND` gets `cannot_extend`, even if it's empty. Only the pupils who could apply were saved of it, so its totals and repeats can't be known, and any made from those pupils would break rule 12.
- A round belongs to the order that covers it from the moment that it opens. The school gets `WAITING`, and `BEGIN` gets `already_confirmed`, even while that answer is still to be saved. If the school lodges another order meanwhile, the earlier one's answer is saved with it, before `LODGED`.
- Rounds that orders answer in one save are saved all or not at all. Their confirmations are logged first, and then that each round is closed. An order that's lodged during that save changes none of them.
- If an order's answer can't be saved, the server tries again every second.
- An order that's unfinished when places become final is dropped, since `FINAL` closes the connection.
- A `CONFIRM` is checked for `wrong_count`, then `seats_free`, then `already_confirmed`.
- Answers that were saved before there was a `DECLINE` stand, even if they left seats free.
- When the server has no room for another connection, a new caller takes the place of one that has been quiet for 5 seconds and isn't partway through an answer or an order. That one gets `BYE timeout`, and can reconnect. If there's none, the caller gets `BYE full`.
- Applicants are listed in the order of the pupils' file. A school isn't told how a pupil ranked it, or whether a pupil who didn't apply to it exists. It can still infer that a pupil who's new in round n ranked it no lower than nth, and that's accepted.
- A line that has been started has at most 30 seconds to arrive in full, however long the stall timeout is.
- The server doesn't start if a pupil or school is listed twice, a ranking repeats a school or names an unknown one, a school has no token, two schools share one, or a token has no school.
- The two CSV files may have other columns, such as a pupil's name, and those are ignored. But the server doesn't start if a column with no heading has anything in it, since that may be the rest of a ranking or a capacity.
- A line break in a cell is an LF or a CR. The line of totals has the same words for any numbers, as in `1 schools`.
- A school may have several tokens, and any of them will do. A token of under 16 bytes is accepted, with a warning in the log.
- If the first sign-in can't be saved for certain, `BYE unavailable` comes in place of `WELCOME`. The files may or may not be fixed after that.
- Data from before sign-ins were saved is fixed if it has an answer, and otherwise at the next sign-in.
- Schools are told their final pupils without waiting for the report. If it can't be saved, the server tries again every 10 seconds. It's saved again at each later start.
- If no pupil has a choice, places are final with no saved answer. The server then doesn't start over a report that gives anyone a place, since the data must have been lost and the files changed (rule 15). It replaces any other file.
- A file that's put at the report's path while the server runs is replaced once places are final.
- A report path that leads to an input file or into the data folder, or that can't be looked up, as with a loop of links, stops any start, even if it was good before.
