# Notes

## Open questions about the spec
None.

## Rules that must always hold
1. A batch never mixes results from old and new values of the same input.
2. A rate is its formula's exact value, rounded once, in the stated way.
3. When a feed goes quiet, every rate built on it is withdrawn until fresh figures arrive. No pace delays a withdrawal.
4. A formula that depends on itself is refused. What's saved never has one, or one that names an undefined topic.
5. Only what someone is watching, and what that is built on, is recalculated.
6. Only the back office changes a definition or a limit, or sets a level by `TRUST`, and only a figure's own feed changes it or makes it fresh.
7. A definition or a limit that got `OK` survives a crash, and a level that `DROP` forgot never comes back.
8. The figures that a tick applies reach a counter together, never in part.
9. However many counters sign in or leave, they never hold more than their share of the connections, and no place is lost for good.
10. No batch has a rate that's outside its topic's limit at that moment, or one that's built, by any chain, on a suspect topic.
11. A feed can't get a jump shown by repeating it, reconnecting or going quiet. Nor does a restart or a redefinition get one shown, apart from what a crash may lose.
12. Nothing that's within its limits, and built on nothing suspect, is withdrawn as `suspect`.
13. A new price from a tick alone never brings a paced connection a batch early.
14. When a paced connection's time is up, it gets the newest set, even if no further tick comes.
15. One connection's pace never delays another's batches.
16. No pace holds back an accepted definition or limit.
17. What a whole line does never depends on whether its sender reads the reply.
18. No book that the broker accepts can stop it, or keep a counter from its rates, now or after a restart with the same memory.
19. However full the book is, the office can list it and drop a topic that no formula names.

## Other rules
- A tick's figures for its feed's own base topics are applied, and every other topic is skipped and named in the reply. A skipped figure isn't kept for later. A stale or overtaken figure doesn't count as skipped.
- A tick with none of its feed's own topics gets `ERR not_yours` with its first topic, even if that one is undefined. A malformed name or amount, or a topic given twice, refuses the whole tick, even in a part that would be skipped.
- Each figure goes quiet by itself. So a feed that keeps sending gold but stops sending silver has its silver rates withdrawn.
- A topic with no limit has no bounds beyond those of an amount. So a faulty gold price of 0 reaches the counters unless the office has set one.
- Figures are judged, and levels move, whether or not anyone is watching.
- From a level of 0, every other figure is a jump.
- If levels can't be saved, that's logged once, and it's tried again each second.
- `TRUST` doesn't wait for the disk, so a crash just after its `OK` may undo it.
- A `JUMP` can be set on any topic, and is kept and listed while it doesn't act.
- `TRUST` on a base topic with no limit gets `OK`. With no fresh figure, the amount stays the level for a later limit.
- A formula's step may be finer than a paisa, down to eight places.
- A tick brings a counter a batch only if one of its readings changed. One whose connection has filled up skips to the newest set, and two feeds' ticks that arrive together may share a batch.
- The batch after a `WATCH` may repeat the last number.
- A new reason for a withdrawal doesn't wait for a pace, any more than the withdrawal did.
- A definition or a limit that's sent again unchanged still ends the wait of a paced counter that's behind.
- A misplaced or malformed `EVERY` is `ERR syntax`, even in a list that also has too many topics.
- Counters don't confirm batches, and ticks carry no time. README.md gives the limits that follow.
- A figure's age counts from when the end of its tick reached the broker, by a clock that a change of date doesn't move. Sending the same value again makes it fresh.
- A tick that's found waiting, because the broker was busy or stopped, counts from when its connection was last seen empty, to within a quarter of a second. It still gets `OK`, but a figure that's already too old isn't shown. So a feed that keeps outrunning the broker has its rates withdrawn now and then.
- A feed that disconnects keeps its figures until their time is up, so a quick reconnection doesn't blank the counters. If it has several connections, the figure that counts as the last to arrive stands, and a tick that it overtook still gets `OK`.
- A `QUIET` time is from one second to 366 days. Changing it applies to the figure that has already arrived, but never brings back one that was withdrawn.
- A topic that's moved to another feed is withdrawn until that feed publishes it.
- A formula can name only topics that are already defined, and so can `WATCH`. A counter keeps watching a dropped topic, and gets its rate again if it's defined again.
- A formula is withdrawn whenever an input is, even one that's multiplied by zero. It gives the reason of the first such input in its text, even if that's `suspect`.
- Definitions and limits change one at a time, so counters may get a batch between two changes. The office gets `OK` once a change is saved and on the board. Changes from several office connections take turns, with each other and with the saving of levels, in the order that they came. While that one change waits for its turn or the disk, its connection gets no batch or heartbeat, even if its pace's time is up.
- A client has 30 seconds to sign in, and can then stay silent for as long as it likes. One is disconnected if the broker's writes to it are stuck for 15 seconds, once it has no more lines waiting. It's sent nothing meanwhile, and its later lines are held up for those 15 seconds, while its ticks age.
- A `LIST` is the book at one moment, however long its client takes to read it.
- A change that would get another error gets that one, and not `ERR not_saved` for memory.
- The broker lets in one connection for each 512 KB of its memory limit, if it has the file descriptors. Others get `ERR full`.
- Signed-in counters, whatever their tokens, share seven eighths of those connections, rounded down. Past that, a counter's otherwise good `HELLO` gets `ERR full` and is closed, and nobody who's signed in is put out. A place is free again once its connection ends. Feeds and the office, even one that watches, may use any free connection.
- A client that takes over 30 seconds to finish a line is disconnected.
- Tokens go by role, and any counter may watch any topic, including margins.
- The broker doesn't start unless all three sets of tokens are given, with no token in two of them and none under 16 bytes. It exits with 2, before it listens or touches the data folder. For a short token, its message names the setting and shows no token.
- Wrong tokens from a private network aren't slowed down, and there's no encryption.
