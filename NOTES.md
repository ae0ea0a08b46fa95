# Notes

## Open questions about the spec
- **Does a school with no newcomers have to answer?** The spec says that a round closes only when *every* school has confirmed, so it does, even if it has no applicants at all. One absent school therefore holds up the whole district, for as long as it's away.
- **May a school reject a pupil while it has a free seat?** The spec says that a school keeps its favorites "up to capacity", and lists only two reasons to refuse an answer. So it may, and it may also drop a pupil that it held before. If the district forbids that, such answers have to be refused too.

## Rules that must always hold
1. No pupil ever holds two places, or is before two schools at once.
2. No pupil skips a choice. They move down their ranking one school at a time, and only when that school has confirmed that it rejects them.
3. No school holds more pupils than it has seats, or anyone who didn't apply to it.
4. A round closes only when every school has confirmed, and places are final exactly when nobody has an application left to make.
5. An answer that isn't confirmed counts for nothing, and the school can answer again.
6. An answer that the server has acknowledged is never lost or changed.
7. Only a school itself can see its applicants or answer for them.
