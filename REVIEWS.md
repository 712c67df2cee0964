# Reviews

## 2027-01-08, at 33266cf
I found two small bugs, and no wrong rate, mixed batch or panic. All of this was run against the built program. Prices below are from README's six definitions.

### What I tried
- **Paces:** a withdrawal, a quiet feed, a feed that keeps failing, and a frozen broker during a wait. Also split and trickled lines while a batch was held, and odd uses of `EVERY`.
- **Many callers:** two feeds, two office connections and 30 counters at mixed paces, for 20 seconds. All 51,515 batches agreed with exact arithmetic, none was early, and every counter ended on the same set. Also a feed at full speed, on one core and on four, and 128 strangers filling the broker.
- **Input:** the extreme amounts, 488 nested parentheses, odd operators and text, malformed token settings, and 10,000 topics with limits.
- **Saved data:** 25 kills during changes, a second broker on the same folder, a link to it, the folder replaced while in use, a stuck disk, and each file cut short or removed. No kill lost a confirmed change. A journal that I cut short after a kill did lose its last changes, with a line in the log.

### Bugs
1. **Loading a full book takes minutes.**
   - Input: README's six definitions, and then for each i from 0 to 9993, a line like `DEFINE item.7 = gold.22k * 8.7 + 7 ROUND ceiling TO 1` and `LIMIT item.7 1 TO 1000000`. Take `LIST`, and send its 19,994 lines all at once to an empty broker that nobody is watching.
   - Right: seconds. README allows 10,000 topics, and offers `LIST` as the way to send them again. At the speed of the first hundred lines it would take about 6 seconds, and a restart loads the same book in 0.04.
   - Seen: every line got `OK`, after 153 seconds, of which 147 were processor time. One `DEFINE` took 0.3 ms with 100 topics, and 11 ms with 10,000. The definitions alone took 54 seconds, and the first 1,000 of them under one.
2. **An expression that's within README's 1,000 bytes is refused.**
   - Input: `SET` 15 topics with names of 63 bytes. Join their names with ` + `, which makes 987 bytes, and send `DEFINE t = … ROUND half_up TO 0.01`.
   - Right: `OK`. README gives the expression 50 terms in 1,000 bytes, and the mode and step aren't part of the expression.
   - Seen: `ERR syntax a formula can't have more than 1000 bytes, at column 1001 of the formula`.

### For the owner to decide
README.md or NOTES.md names each of these gaps. I tried them, and they could hurt a user. The worst come first.

1. **Should a restart forget the levels?** With `LIMIT gold.usd 1500 TO 5000 JUMP 2%`, a wrong 3650.25 was withdrawn as a jump. After a restart the feed repeated it, and counters got 22k at 9845.00, not 7148.00. The right 2650.25 was then withdrawn as the jump.
2. **Should a paced counter keep a price that a new limit excludes?** A counter at `EVERY 60s` got 22k at 715.00, from a wrong 265.025. The feed corrected it at 1 second, and the office sent `LIMIT gold.22k 5000 TO 12000` at 2. The counter got only `ALIVE` until 60, so it could have sold at a tenth of the price.
3. **Should counters confirm batches?** One stopped reading through 3,000 ticks and 20 quiet seconds, with `QUIET 1s`. It then read 3,001 batches of old rates before the withdrawal.
4. **Should ticks carry a time?** While the broker was stopped, a feed sent 2600 on one connection, and a second later 2700 on another. Both were signed in already, and the network added no delay. The older 2600 stood in four runs of eight. README's two ways for a rate to be old don't include this one. Also, a tick that waited 4 seconds behind its `HELLO` was shown as fresh, with `QUIET 2s`.
5. **Should a rate that comes back wait for the pace?** One bad figure, corrected 0.2 seconds later, left a counter at `EVERY 30s` with no rate for 30 seconds. This is an open question in NOTES.md.
6. **Should a withdrawal wait behind the office's own change?** With the disk stuck for 8 seconds, a watching office connection that had sent a `SET` got a withdrawal 6 seconds late. A counter got it on time.
7. **Are the limits enough?** Thirty ticks, each 1.9% up, took gold from 2650 to 4642 under `JUMP 2%`, with no withdrawal. With no limit, a gold price of 0 gave 22k at 0.00.
