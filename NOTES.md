# Notes

## Open questions about the spec
- **What counts as a feed going quiet?** The spec gives no time. The back office gives one for each base figure, and each figure is timed by itself. So a feed that keeps sending gold but stops sending silver has its silver rates withdrawn.
- **May a topic be rounded more finely than a paisa?** It may, down to eight places, since a cross rate or a price per gram that other formulas use would otherwise lose accuracy. Every formula has to state its step.
- **Does a counter get a batch for every tick?** Only if one of its rates changed. One whose connection has filled up skips to the newest set, since an old price is no use to it. For the same reason, two feeds' ticks that arrive together may share a batch.
- **Should a counter confirm each batch?** It doesn't, so one that stops reading for a while first gets all that the network was holding, which can be thousands of old batches and heartbeats. A confirmation would limit that to one, but every counter would have to send it.
- **Should a tick say when it was sent?** It doesn't, so the broker can't see a delay in the network, or from before the feed was signed in. Such a tick counts as fresh, and can replace a newer one from the feed's other connection. A time in each tick would settle both, if the feeds' clocks can be trusted.
- **Should one bad topic refuse a whole tick?** It does. So if the office drops a base topic, moves it or overrides it with `SET`, the feed's other figures go quiet unless it stops sending that one. The alternative is to apply the rest.
- **Should a feed's figures have bounds?** Zero and negative ones are accepted, since a premium or a discount can be either. So a faulty gold price of 0 reaches the counters. `BASE` could state a range.
- **Should room be kept for the feeds?** Every role shares the same connections. If counters take them all, a feed that reconnects gets `ERR full`. A limit for each token would prevent that, given the most counters that may share one.
- **Who may do what?** The spec names feeds, the back office and counters, but no sign-in. Each signs in with a token, so that a counter can't set a price. Any counter may watch any topic, including margins.

## Rules that must always hold
1. A batch never mixes results from old and new values of the same input.
2. A rate is its formula's exact value, rounded once, in the stated way.
3. When a feed goes quiet, every rate built on it is withdrawn until fresh figures arrive.
4. A formula that depends on itself is refused. What's saved never has one, or one that names an undefined topic.
5. Only what someone is watching, and what that is built on, is recalculated.
6. Only the back office changes a definition, and only a figure's own feed publishes it.
7. A definition that got `OK` survives a crash.

## Other rules
- A figure's age counts from when the end of its tick reached the broker, by a clock that a change of date doesn't move. Sending the same value again makes it fresh.
- A tick that's found waiting, because the broker was busy or stopped, counts from when its connection was last seen empty, to within a quarter of a second. It still gets `OK`, but a figure that's already too old isn't shown. So a feed that keeps outrunning the broker has its rates withdrawn now and then.
- A feed that disconnects keeps its figures until their time is up, so a quick reconnection doesn't blank the counters. If it has several connections, the figure that counts as the last to arrive stands, and a tick that it overtook still gets `OK`.
- A `QUIET` time is from one second to 366 days. Changing it applies to the figure that has already arrived, but never brings back one that was withdrawn.
- A topic that's moved to another feed is withdrawn until that feed publishes it.
- A formula can name only topics that are already defined, and so can `WATCH`. A counter keeps watching a dropped topic, and gets its rate again if it's defined again.
- A formula is withdrawn whenever an input is, even one that's multiplied by zero. It gives the reason of the first such input in its text.
- Definitions change one at a time, so counters may get a batch between two changes. The office gets `OK` once a change is saved and on the board. While that one change waits for the disk, its connection gets no batch or heartbeat.
- A client has 30 seconds to sign in, and can then stay silent for as long as it likes. One is disconnected if the broker's writes to it are stuck for 15 seconds.
- The broker lets in one connection for each 512 KB of its memory limit, if it has the file descriptors. Others get `ERR full`.
- A line that's cut off before its end isn't carried out. A client that takes over 30 seconds to finish a line is disconnected.
- The broker doesn't start unless all three sets of tokens are given, with no token in two of them. A short token only gets a warning, and wrong tokens from a private network aren't slowed down.
