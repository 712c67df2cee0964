# Reviews

## 2027-01-08, at 33266cf
I found two small bugs, and no wrong rate, mixed batch or panic. All of this was run against the built program. Prices below are from README's six definitions.

### What I tried
- **Paces:** a withdrawal, a quiet feed, a feed that keeps failing, and a frozen broker during a wait. Also split and trickled lines while a batch was held, and odd uses of `EVERY`.
- **Many callers:** two feeds, two office connections and 30 counters at mixed paces, for 20 seconds. All 51,515 batches agreed with exact arithmetic, none was early, and every counter ended on the same set. Also a feed at full speed, on one core and on four, and 128 strangers filling the broker.
- **Input:** the extreme amounts, 488 nested parentheses, odd operators and text, malformed token settings, and 10,000 topics with limits.
- **Saved data:** 25 kills during changes, a second broker on the same folder, a link to it, the folder replaced while in use, a stuck disk, and each file cut short or removed. No kill lost a confirmed change. A journal that I cut short after a kill did lose its last changes, with a line in the log.

### Bugs
1. **Loading a full book takes minutes.**
   - Input: README's six definitions, and then for each i from 0 to 9993, a line like `DEFINE item.7 = gold.22k * 8.7 + 7 ROUND ceiling TO 1` and `LIMIT item.7 1 TO 1000000`. Take `LIST`, and send its 19,994 lines all at once to an empty broker that nobody is watching.
   - Right: seconds. README allows 10,000 topics, and offers `LIST` as the way to send them again. At the speed of the first hundred lines it would take about 6 seconds, and a restart loads the same book in 0.04.
   - Seen: every line got `OK`, after 153 seconds, of which 147 were processor time. One `DEFINE` took 0.3 ms with 100 topics, and 11 ms with 10,000. The definitions alone took 54 seconds, and the first 1,000 of them under one.
2. **An expression that's within README's 1,000 bytes is refused.**
   - Input: `SET` 15 topics with names of 63 bytes. Join their names with ` + `, which makes 987 bytes, and send `DEFINE t = … ROUND half_up TO 0.01`.
   - Right: `OK`. README gives the expression 50 terms in 1,000 bytes, and the mode and step aren't part of the expression.
   - Seen: `ERR syntax a formula can't have more than 1000 bytes, at column 1001 of the formula`.

### For the owner to decide
README.md or NOTES.md names each of these gaps. I tried them, and they could hurt a user. The worst come first.

1. **Should a restart forget the levels?** With `LIMIT gold.usd 1500 TO 5000 JUMP 2%`, a wrong 3650.25 was withdrawn as a jump. After a restart the feed repeated it, and counters got 22k at 9845.00, not 7148.00. The right 2650.25 was then withdrawn as the jump.
2. **Should a paced counter keep a price that a new limit excludes?** A counter at `EVERY 60s` got 22k at 715.00, from a wrong 265.025. The feed corrected it at 1 second, and the office sent `LIMIT gold.22k 5000 TO 12000` at 2. The counter got only `ALIVE` until 60, so it could have sold at a tenth of the price.
3. **Should counters confirm batches?** One stopped reading through 3,000 ticks and 20 quiet seconds, with `QUIET 1s`. It then read 3,001 batches of old rates before the withdrawal.
4. **Should ticks carry a time?** While the broker was stopped, a feed sent 2600 on one connection, and a second later 2700 on another. Both were signed in already, and the network added no delay. The older 2600 stood in four runs of eight. README's two ways for a rate to be old don't include this one. Also, a tick that waited 4 seconds behind its `HELLO` was shown as fresh, with `QUIET 2s`.
5. **Should a rate that comes back wait for the pace?** One bad figure, corrected 0.2 seconds later, left a counter at `EVERY 30s` with no rate for 30 seconds. This is an open question in NOTES.md.
6. **Should a withdrawal wait behind the office's own change?** With the disk stuck for 8 seconds, a watching office connection that had sent a `SET` got a withdrawal 6 seconds late. A counter got it on time.
7. **Are the limits enough?** Thirty ticks, each 1.9% up, took gold from 2650 to 4642 under `JUMP 2%`, with no withdrawal. With no limit, a gold price of 0 gave 22k at 0.00.

## 2027-01-08, at 7d19943
This second review looked where the first didn't, and found no new bug. The code hasn't changed, so the two bugs and seven questions above stand. All of this was run against the built program. Prices are from README's six definitions and two ticks, where 22k is 7148.00.

### What I tried
- **Odd clients and text:** hanging up or half closing after sending, a line trickled between heartbeats, blank lines, comments, a byte order mark, tabs, a bare CR, Devanagari digits, `1,000`, `1e3`, and a `QUIET` past 64 bits. Nothing was misread as another amount.
- **One caller crowding out another:** a feed at up to 500 ticks a second while the office changed a full book, or a counter flooded `WATCH`. No price was over 0.07 seconds late, and none was withdrawn. A slow feed lost no tick beside one that outran the broker. A tick reached 5,000 counters in 0.06 seconds.
- **Running short:** large books in 14 to 128 MB, with counters and unread `LIST`s. Also 24 to 1,024 file descriptors, a log that nobody reads, and failing disk writes. Ticks went on while writes failed, and refused changes didn't come back after a kill. The smallest settings don't work: a full book in 16 MB lost its feed and counter, and 24 descriptors left no room for the office. 20 MB and 40 were enough.
- **Long use:** 15,000 connections and 90,000 changes. Memory and descriptors stayed level, the journal was compacted, and the book survived a kill.
- **Stops and releases:** 20 clean stops just after sending 5,000 changes, all of which were confirmed and kept. Data from 1e540f7, which had no limits, loads unchanged. That release refuses data with a limit, and leaves it intact.

### For the owner to decide
Each of these could be what you want, and most follow from README.md or NOTES.md. But I saw each, and they could hurt a user. The worst come first.

1. **Should the office be able to make two changes together?** It sent `SET duty 0.10` and `SET margin 0.02` in one write, to take 22k to 7310.00. Both got `OK` within 3 ms. A counter at `EVERY 30s`, whose wait was over, got 7418.00, from the new duty and the old margin, and kept it for 30 seconds. NOTES.md allows a batch between two changes, but a pace holds that half-updated price for a whole wait.
2. **Should whole lines be dropped when their sender hangs up without reading?** A feed sent its `HELLO` and ticks of 2651, 2655 and 2660 in one write, and closed. Counters got 7150.00 in nine runs of ten, and 7161.00 in the other, as fresh rates. The last tick gives 7175.00. An office that sent the two `SET`s above in that way left 22k at 7418.00 for good. Nothing is logged. NOTES.md warns only of a line that's cut off. A client that stays to read its replies loses nothing.
3. **Should a manual override forget the level?** With `LIMIT gold.usd 1500 TO 5000 JUMP 2%`, a wrong 3650.25 was withdrawn. The office sent `SET gold.usd 2650.25` to keep selling, and then the same `BASE` as before. The feed repeated 3650.25, and counters got 9845.00. The right 2650.25 was then withdrawn. This is the first review's first gap, with no restart.
4. **Should a `JUMP` that can't act get a plain `OK`?** After `LIMIT gold.22k 5000 TO 12000 JUMP 2%`, a tick of 3650.25 took 22k up 38%, to 9845.00, with no withdrawal. Only a base topic's `JUMP` acts.
5. **Should a blank line close the connection?** The two `SET`s above, with a blank line between them, got `OK` and `ERR unknown_command`. The second wasn't carried out, which left 22k at 7418.00.
6. **Should a new reason for a withdrawal override a pace?** A counter watched 22k and silver.usd at `EVERY 60s`. Silver had `QUIET 1s` and a range of 10 to 100, and its feed sent 0 every two seconds, so it went back and forth between `suspect` and `quiet`. It never had a rate, yet as gold moved the counter got 20 different 22k prices in 20 seconds.
7. **Should the broker warn of a saved feed that has no token?** After `metals` was renamed in `FEED_TOKENS`, it started with no warning, and that feed's tick got `ERR not_yours`. Its `LIST` couldn't be sent to an empty broker with the same tokens: gold.usd and both formulas were refused.
8. **Should README say how much memory a book needs?** With `STET_MEMORY=64M` and formulas that each name 50 topics, a `DEFINE` at 3,549 topics had its connection reset with no `ERR`, and so did `LIST`. The log said why. Rates went on, and `DROP` still worked. A full book of short formulas fit in 32 MB.
