# Notes

## Open questions about the spec
- **What counts as a feed going quiet?** The spec gives no time. The back office gives one for each base figure, and each figure is timed by itself. So a feed that keeps sending gold but stops sending silver has its silver rates withdrawn.
- **May a topic be rounded more finely than a paisa?** It may, down to eight places, since a cross rate or a price per gram that other formulas use would otherwise lose accuracy. Every formula has to state its step.
- **Does a counter get a batch for every tick?** Only if one of its rates changed. One that falls behind skips to the newest set, since an old price is no use to it.
- **Who may do what?** The spec names feeds, the back office and counters, but no sign-in. Each signs in with a token, so that a counter can't set a price. Any counter may watch any topic, including margins.

## Rules that must always hold
1. A batch never mixes results from old and new values of the same input.
2. A rate is its formula's exact value, rounded once, in the stated way.
3. When a feed goes quiet, every rate built on it is withdrawn until fresh figures arrive.
4. A formula that depends on itself is refused.
5. Only what someone is watching, and what that is built on, is recalculated.
6. Only the back office changes a definition, and only a figure's own feed publishes it.
7. A definition that got `OK` survives a crash.
