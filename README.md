# Derived gold rate board
This broker keeps a jeweler's counters supplied with selling rates. **Feeds** publish base figures, such as the price of gold, over TCP. The **back office** defines further rates as formulas on those figures, with explicit rounding. Whenever a figure changes, the broker recalculates the rates that someone is watching, and sends each **counter** one consistent batch, so that no counter ever sees a half-updated set. If a feed goes quiet, or a figure fails the office's limits, every rate that's built on it is withdrawn.

[Try it](#try-it) first, and read the [warnings](#warnings) before you rely on it. After those come [the protocol](#the-protocol), [memory](#memory), [what's proved](#whats-proved) and [how it's built](#how-its-built). NOTES.md has the finer rules.

## Try it
Build the broker, give each role its `name:token` pairs, and start it. These tokens are only for trying it, so make real ones from 16 random bytes.

    stet build
    export OFFICE_TOKENS=meera:office-demo-token
    export FEED_TOKENS=metals:metals-demo-token,forex:forex-demo-token
    export COUNTER_TOKENS=bandra:bandra-demo-token
    tmp/main --listen 127.0.0.1:7000 --data data

Then paste this into `bash` in another terminal. The office sends six definitions, two feeds publish a figure each, and a counter watches three topics.

    send() { (exec 3<>/dev/tcp/127.0.0.1/7000; printf '%s\n' "$@" >&3; head -n $# <&3); }

    send 'HELLO office office-demo-token' \
      'BASE gold.usd FROM metals QUIET 60s' \
      'BASE usd.inr FROM forex QUIET 120s' \
      'SET duty 0.06' \
      'SET margin 0.035' \
      'DEFINE gold.24k = gold.usd * usd.inr / 31.1034768 * (1 + duty) ROUND half_up TO 0.01' \
      'DEFINE gold.22k = gold.24k * 22 / 24 * (1 + margin) ROUND ceiling TO 1'
    send 'HELLO feed metals-demo-token' 'TICK gold.usd=2650.25'
    send 'HELLO feed forex-demo-token' 'TICK usd.inr=83.4125'

    exec 3<>/dev/tcp/127.0.0.1/7000
    printf '%s\n' 'HELLO counter bandra-demo-token' 'WATCH gold.24k gold.22k usd.inr' >&3
    cat <&3

Each of the 13 requests gets `OK`, and the counter gets its first batch at once:

    BATCH 8
    RATE gold.24k 7533.81
    RATE gold.22k 7148.00
    RATE usd.inr 83.4125
    END

It then hears `ALIVE` every five seconds. After a minute with no new gold price, the gold rates are withdrawn:

    BATCH 9
    WITHDRAWN gold.24k quiet
    WITHDRAWN gold.22k quiet
    RATE usd.inr 83.4125
    END

Stop each terminal with Ctrl-C. Definitions, limits and [levels](#limits) are saved in the data folder. Figures aren't, so after a restart the rates wait for fresh ones.

## Warnings
- **Connections aren't encrypted,** so keep them on a private network or in a tunnel.
- **A wrong figure becomes a selling price unless it has a [limit](#limits).** Even a gold price of 0 reaches the counters. A `JUMP` doesn't catch a drift by small steps, so set a tight range too.
- **A counter should blank its rates** if its connection closes, or if it hears nothing for 15 seconds.
- **Only a reply confirms a request.** The network may lose lines, most likely when a client closes just after sending a lot.
- **A stalled counter reads old rates first.** Counters don't confirm batches, so the network may be holding thousands of old batches and heartbeats ahead of the newest set.
- **A delayed tick counts as fresh.** Ticks carry no time, so the broker doesn't see a delay in the network, or from before the feed was signed in. Such a tick can replace a newer one from the feed's other connection.
- **A crash may lose the last five seconds of a level's moves,** even one by `TRUST`, and more if the disk is failing.
- **Ticks pause while the saved files are compacted,** so use a fast disk. That happens a minute after the start, about three times a day, and whenever the log of changes has grown by some megabytes. With two seconds for each sync, ticks stopped for 6 and then 12 seconds.
- **With too little [memory](#memory), new definitions are refused,** and a saved book may not open.

## The protocol
A request is one line of up to 16 KB. Its reply is `OK …` or `ERR word …`.

| Who | Request | What it does |
|-|-|-|
| all | `HELLO role token` | Signs in as `office`, `feed` or `counter`. It has to come first. |
| office | `BASE topic FROM feed QUIET 30s` | Defines a figure that this feed publishes, and that's withdrawn when it's this old. |
| office | `SET topic amount` | Defines a figure that holds until it's changed, such as a margin. |
| office | `DEFINE topic = expression ROUND mode TO step` | Defines a formula. This, `BASE` and `SET` replace any earlier definition. |
| office | `DROP topic` | Removes a topic that no formula names, with its limit and level. |
| office | `LIMIT topic low TO high`, optionally with `JUMP 2%` | Sets or replaces a [limit](#limits). `LIMIT topic NONE` removes it. |
| office | `SUSPECTS` | Replies `OK n`, and then lists the n suspect base topics, watched or not, by name in byte order. |
| office | `TRUST topic amount` | Makes the amount a base topic's level. |
| office | `LIST` | Replies `OK n`, and then lists n requests that can be sent again to restore the book. The definitions come first, and then the limits by name in byte order. |
| office | `STATUS` | Counts the topics, those being watched, and the calculations since the start. |
| feed | `TICK topic=amount …` | Publishes the feed's own figures together. |
| counter, office | `WATCH topic …`, optionally with `EVERY 10s` | Replaces this connection's list of up to 200 topics, and its [pace](#paces). A batch follows at once. An empty list stops the batches. |

- A **topic** is up to 64 of `a-z`, `0-9`, `.` and `_`, and begins with a letter. The **book** of definitions can have 10,000.
- An **amount** has up to eight decimal places, and lies within 92 billion of zero. It's shown with at least two places.
- An **expression** has topics, amounts, `+ - * /` and parentheses, in up to 50 terms, counting each leading minus as one. All that follows the `=`, including `ROUND … TO …`, has to fit in 1,000 bytes, where a run of spaces counts as one.
- A formula is worked out exactly, from the rounded rates of the topics that it names. It's then rounded once, to a multiple of the **step**, such as 0.01 for the paisa. The **mode** is `half_up`, `half_down`, `half_even`, `up` (away from zero), `down` (toward zero), `ceiling` or `floor`.
- A **tick** skips each topic that isn't its feed's own base topic, and the reply names those in order, as in `OK skipped zinc.usd usd.inr`. If none is its own, it gets `ERR not_yours` with the first. A mistake of syntax in any part refuses the whole tick.
- A **batch** has every topic on the list, and replaces the one before it, so show it when `END` arrives. Do so even if its number is the same as the last one's, as it may be after a `WATCH`. A topic is withdrawn as `quiet`, `division_by_zero`, `out_of_range`, `suspect`, or `undefined` if it has been dropped.
- A watching client gets **`ALIVE`** every five seconds, unless a batch takes its place.

src/rejection.stet lists the errors, such as `ERR cycle a c b`. A refused request changes nothing. If the disk fails, a definition or a limit gets `ERR not_saved` or `ERR maybe_saved`, and it's safe to send it again. The broker closes the connection after a failed `HELLO`, `ERR unknown_command`, `ERR too_long` and `ERR full`. Until then it handles every whole line in order, even if the sender has hung up or doesn't read the replies.

### Paces
A price can change faster than a customer can read it. So a `WATCH` can end with a **pace**, from 1 to 300 seconds, as in `WATCH gold.22k EVERY 10s`.

- After each batch, new prices from ticks or `TRUST` wait for that long. The connection then gets the newest set, unless that's the same as its last. A change that comes later is sent at once.
- **A withdrawal never waits,** and brings the whole newest set with it. A rate that a tick or `TRUST` brings back does wait, though sending `WATCH` again gets it sooner.
- **A definition or a limit never waits.** When any `BASE`, `SET`, `DEFINE`, `DROP` or `LIMIT` is accepted, each connection that's behind gets the newest set at once.
- `ALIVE` keeps coming during the wait, so on a paced connection it doesn't mean that the prices are the newest.

### Limits
A limit keeps a wrong figure from becoming a selling price. It applies at once, and stays through every redefinition of its topic.

    LIMIT gold.usd 1500 TO 5000 JUMP 2%
    LIMIT margin 0 TO 0.1
    LIMIT gold.22k 5000 TO 12000

- A `SET` outside its topic's range gets `ERR outside_limit`, and so does a `LIMIT` that would exclude the present `SET` amount. A range includes both ends.
- A formula is withdrawn as `suspect` while its rounded rate is outside its range.
- A base topic is withdrawn as `suspect` while its newest figure is outside the range, or jumps. The next good figure brings its rates back, and so does a changed limit that the newest figure passes.

A base topic's **level** is its last figure that wasn't suspect. A figure **jumps** if it differs from the level by more than the percentage. The level outlasts a quiet spell, a restart, every redefinition and even a range that excludes it, and only `DROP` forgets it.

When the market really has moved, or the level is wrong, `SUSPECTS` gives a line such as `gold.usd 2801.00 jump 2648.94`, with the figure and the level. `TRUST gold.usd 2800` then sets the level, and the newest figure is judged against that at once. A figure outside the range is listed as `gold.usd 265.025 range`, and `TRUST` doesn't get round that.

## Memory
The broker's memory limit is `STET_MEMORY`, such as `64M`, or else the container's or the machine's. **256M is enough for a full book of the largest formulas.** With less, it depends on the book:

| Memory | Short formulas, each with a limit | Formulas that name 50 topics, in 900 bytes |
|-|-|-|
| 16M, the least | about 2,500 | about 370 |
| 32M | a full book | about 1,500 |
| 64M | a full book | about 3,400 |
| 96M | a full book | about 5,100 |
| 192M | a full book | a full book |

A short formula is like `item.7 = gold.22k * 8.7 + 7`, and long names take more. The broker also allows one connection for each 512 KB, if it has the file descriptors. Counters may hold seven eighths of those, such as 112 of 128, and past that a counter's `HELLO` gets `ERR full`.

A definition or a limit that would leave too little memory gets `ERR not_saved`, and the log says why. Drop some topics, or restart with more memory. However full the book is, ticks, `WATCH`, `LIST`, `DROP`, a new amount for a `SET` figure, and changing or removing a limit all go on working, for as many counters as are let in.

**The refusal can come sooner than the table says,** and it then applies to every addition and every `DEFINE`, even of a smaller formula. There are two causes:
- After thousands of formulas have been dropped or replaced, the memory that they freed may not suit new ones. A restart wins it back.
- Counters that watch many different topics take memory too. At 32M, with a full book of short formulas and limits, a `DEFINE` was refused once 28 counters each watched 200 topics, mostly different ones. It got `OK` after they left. At 16M, with 2,400 such formulas, that took 10 counters, and it was still refused just after they left. At 40M, 68 counters brought no refusal. `SET margin 0.02` worked each time.

If the saved book is too large for the memory, the broker exits with 2 before it listens, and says how much it needs. The data still opens with more. A container that can't even hold the book may kill the broker first, with no message.

## What's proved
The **board** is the broker's present set of figures and rates. These rules are proved for every input:

- **A batch never mixes old and new values.** Its rows come from the board at one moment, and every rate there follows from the present values of its inputs.
- **A rate is its formula's exact value, rounded once** in the stated way. It's withdrawn only if an input is, it divides by zero, or its result doesn't fit or is outside its range.
- **Only what's watched is calculated,** along with all that it's built on.
- **No rate on the board outlives its figures.** Each time that the board checks the clock, as it does before every tick, it drops just the figures that are too old.
- **Only a figure's own feed changes it or makes it fresh.** The figures that a tick applies are set together, and none replaces a later one.
- **No rate on the board is outside its range,** or built on a suspect topic, and nothing is suspect without cause. No tick gets a jump shown once its topic has a level, and no redefinition loses a level.
- **No saved formula depends on itself,** or names an undefined topic, in a data folder that began empty. A library puts the definitions in order, and its answer is checked on every call.
- **A change affects just its own topic,** and gets `OK` only once the store has confirmed it. A definition or a limit also has to pass the check of memory.
- **When a connection looks at the board, its pace holds back only prices,** and only until its wait ends. A new price from a tick alone never ends the wait, and `ALIVE` hides no withdrawal.
- **Only the office changes or lists definitions and limits,** or uses `TRUST` or `SUSPECTS`, and a feed can't watch anything.
- **Counters never hold more than their share of the places,** and none is served without one.

The proofs about saving and roles assume that some library code, such as the store's, works as its authors say. `stet prove --list-claims` gives the exact claims, and some smaller ones.

### What's only tested
- **Prompt delivery isn't proved,** even of a withdrawal. It's only tested that the timers fire, that a tick's arrival is dated rightly, and that a connection looks at the board after each change. A paced or stalled counter can still be showing a price that has left the board.
- Reading requests and formulas, writing replies and batches, and checking tokens are only tested.
- So is keeping track of who watches what, and skipping a formula whose inputs haven't changed.
- So is that the board follows each saved change, that levels are saved on time and put back at the start, and that what was confirmed survives a crash.
- So is all that happens when a connection is slow or ends, including that its place is freed, and how many connections are allowed.
- The estimates of memory are measured, so everything that [Memory](#memory) promises is only tested.

## How it's built
The modules are in src/.
- **fractions**, **formulas**, **limits**, **books**, **plans** and **boards** are the core, in that order, and nothing in them waits.
- **catalog** saves the office's **changes** and the levels, and **room** decides which changes the memory allows. **hub** holds the live board and its timers, with **audience** for who is watching. **level_saver** copies the board's levels to the catalog.
- **talk** handles a connection. It uses **inlets** and **outlets** to read and write, **protocol** for what the lines mean, **access** for roles, **places** for the counters' share, **arrivals** for ticks' ages, and **watchers** for batches and paces.

`stet prove` checks the proofs, and `stet test --scripts` runs the tests. The scenes in src/scenes/ run the whole broker on a simulated network, disk and clock, with a file for each subject. The scripts in test/ run the built program with full books, little memory and real sockets, and test/exact_rates.py checks its answers against Python. slow/largest.stet tries the largest sizes, and has to be started by hand.
