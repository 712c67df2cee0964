# Notes

## Open questions about the spec
- **Should the longest tick's age count from its LF, like every other's?** A tick of exactly 16 KB that ends in CR LF counts from its CR. If its LF comes seconds later, its figures go quiet that much sooner, and never later. It was kept so, since the ticket that found it changes no behavior.

## Rules that must always hold
1. A batch never mixes results from old and new values of the same input, or has only some of the figures that one tick applied.
2. A rate is its formula's exact value, rounded once, in the stated way.
3. When a feed goes quiet, every rate built on it is withdrawn until fresh figures arrive.
4. A formula that depends on itself is refused. What's saved never has one, or one that names an undefined topic.
5. Only what someone is watching, and what that is built on, is recalculated.
6. Only the back office changes a definition or a limit, or sets a level by `TRUST`, and only a figure's own feed changes it or makes it fresh.
7. A definition or a limit that got `OK` survives a crash, and a level that `DROP` forgot never comes back.
8. However many counters sign in or leave, they never hold more than their share of the connections, and no place is lost for good.
9. No batch has a rate that's outside its topic's limit at that moment, or that's built, by any chain, on a suspect topic. Nothing else is withdrawn as `suspect`.
10. A feed can't get a jump shown by repeating it, reconnecting or going quiet. Nor does a restart or a redefinition get one shown, apart from what a crash may lose.
11. A pace holds back only its own connection's new prices, and never a withdrawal or an accepted definition or limit. A new price from a tick alone never ends the wait early. When the time is up, the connection gets the newest set, even if no further tick comes.
12. What a whole line does never depends on whether its sender reads the reply.
13. No book that the broker accepts can stop it, keep a counter from its rates, or keep the office from listing it and dropping a topic that no formula names, now or after a restart with the same memory.

## Other rules
Ticks and figures:
- A skipped figure isn't kept for later. A stale or overtaken figure doesn't count as skipped, and its tick gets `OK`.
- A topic that's given twice is a mistake of syntax, even if it would be skipped.
- Each figure goes quiet by itself, so a feed that keeps sending gold but stops sending silver has its silver rates withdrawn. Sending the same value again makes it fresh.
- A figure's age counts from when the end of its tick reached the broker, by a clock that a change of date doesn't move.
- A tick that's found waiting, because the broker was busy or stopped, counts from when its connection was last seen empty, to within a quarter of a second. A figure that's already too old isn't shown, so a feed that keeps outrunning the broker has its rates withdrawn now and then.
- A feed that disconnects keeps its figures until their time is up. If it has several connections, the figure that counts as the last to arrive stands.

Definitions:
- A `QUIET` time is from one second to 366 days. Changing it applies to the figure that has already arrived, but never brings back one that was withdrawn.
- A topic that's moved to another feed is withdrawn until that feed publishes it.
- A `BASE` has to name a feed in `FEED_TOKENS`. A saved one stays, and is listed, if its feed is later renamed or removed there, but nobody can publish its topic until it's moved.
- A formula can name only topics that are already defined, and so can `WATCH`. A counter keeps watching a dropped topic, and gets its rate again if it's defined again.
- A formula's step may be finer than a paisa, down to eight places.
- A formula is withdrawn whenever an input is, even one that's multiplied by zero. It gives the reason of the first such input in its text, even if that's `suspect`.
- Definitions and limits change one at a time, so counters may get a batch between two changes. Changes from several office connections take turns, with each other and with the saving of levels, in the order that they came.
- The office gets `OK` once a change is saved and on the board. While the change waits for its turn or the disk, its connection gets no batch or heartbeat, even if its pace's time is up.
- A change that would get another error gets that one, and not `ERR not_saved` for memory.
- A `LIST` is the book at one moment, however long its client takes to read it. Sending a full book's to an empty broker takes seconds.

Limits and levels:
- A topic with no limit has no bounds beyond those of an amount.
- A `JUMP` is an amount above 0 and up to 100, and is a percentage of the level's absolute value. It can be set on any topic, and is kept and listed, but a level acts and moves only while its topic is a base topic.
- A tick with a suspect figure gets its usual reply. The figure ages like any other, so in the end the reason is `quiet`. A formula that has no rate keeps its own reason, whatever its range.
- Every good figure moves the level, even before the topic has a limit. A suspect, skipped, stale or overtaken one never does. With no level, as in data from before levels were saved, only the range applies.
- Figures are judged, and levels move, whether or not anyone is watching. From a level of 0, every other figure is a jump.
- `TRUST` never supplies a figure or changes its age. It judges a fresh figure again, even one that was good, and one that passes becomes the level. With no fresh figure, the amount stays the level.
- `TRUST` gets `ERR not_base` for any other kind of topic, and `ERR outside_limit` for an amount outside the range. On a base topic with no limit, it gets `OK`.
- Levels are saved in the background, so neither a tick nor `TRUST` waits for the disk. If that fails, it's logged once, and tried again each second. A clean stop saves the newest, and if it can't, the broker doesn't exit with 0.

Batches and paces:
- A tick brings a counter a batch only if one of its readings changed. One whose connection has filled up skips to the newest set, and two feeds' ticks that arrive together may share a batch.
- A batch's number belongs to the board. It goes up with each tick, withdrawal, `TRUST`, and change of definition or limit, and starts again only at a restart.
- Each batch starts a pace's wait again. `ALIVE` doesn't, a refused request ends no wait, and no reply is delayed. A new reason for a withdrawal counts as a withdrawal, and a definition or a limit that's sent again unchanged counts as a change.
- A pace is in whole seconds, and its two words don't count among the 200 topics. A misplaced or malformed `EVERY` is `ERR syntax`, even in a list that also has too many topics. A `WATCH` without one has no pace.

Connections and tokens:
- A client has 30 seconds to sign in, and 30 to finish any line, or it's disconnected. Between lines it can stay silent for as long as it likes.
- An empty line is `ERR unknown_command`. A line that's cut off isn't carried out.
- A client is disconnected if the broker's writes to it are stuck for 15 seconds, once it has no more lines waiting. It's sent nothing meanwhile, and its later lines are held up for those 15 seconds, while its ticks age.
- The counters' share is rounded down, and is one share whatever their tokens. Nobody who's signed in is put out to make room. Feeds and the office, even one that watches, may use any free connection, and get `ERR full` if there's none.
- Tokens go by role, and any counter may watch any topic, including margins.
- The broker doesn't start unless all three sets of tokens are given, with no token in two of them and none under 16 bytes. It exits with 2, before it listens or touches the data folder. For a short token, its message names the setting and shows no token.
- Wrong tokens from a private network aren't slowed down.
