# Derived gold rate board
A broker where a jeweler's counters subscribe to rates that are calculated from other rates, and never see a half-updated set. Feeds publish base figures over TCP, and the back office defines formulas on them. On each tick the broker recalculates what's being watched, in dependency order, and sends each counter one consistent batch. When a feed goes quiet, the rates built on it are withdrawn. So are those built on a figure that fails the office's limits.

## Running it
Build it with `stet build`. Then give each role its `name:token` pairs, with commas between them. These tokens are only for trying it, so make real ones from 16 random bytes. If any token is under 16 bytes, the broker exits with 2.

    export OFFICE_TOKENS=meera:office-demo-token
    export FEED_TOKENS=metals:metals-demo-token,forex:forex-demo-token
    export COUNTER_TOKENS=bandra:bandra-demo-token
    tmp/main --listen 127.0.0.1:7000 --data data

Connect with any line-based client, such as `nc 127.0.0.1 7000`. The back office sends these lines, and each gets `OK`:

    HELLO office office-demo-token
    BASE gold.usd FROM metals QUIET 60s
    BASE usd.inr FROM forex QUIET 120s
    SET duty 0.06
    SET margin 0.035
    DEFINE gold.24k = gold.usd * usd.inr / 31.1034768 * (1 + duty) ROUND half_up TO 0.01
    DEFINE gold.22k = gold.24k * 22 / 24 * (1 + margin) ROUND ceiling TO 1

The two feeds publish, each on its own connection:

    HELLO feed metals-demo-token
    TICK gold.usd=2650.25

    HELLO feed forex-demo-token
    TICK usd.inr=83.4125

A counter subscribes:

    HELLO counter bandra-demo-token
    WATCH gold.24k gold.22k usd.inr

It gets the first of these batches at once, and the second a minute after the last gold price:

    BATCH 8
    RATE gold.24k 7533.81
    RATE gold.22k 7148.00
    RATE usd.inr 83.4125
    END

    BATCH 9
    WITHDRAWN gold.24k quiet
    WITHDRAWN gold.22k quiet
    RATE usd.inr 83.4125
    END

Definitions, limits and [levels](#limits) are saved in the data folder. Figures aren't, so after a restart the rates wait for fresh ones. The connection isn't encrypted, so keep it on a private network or in a tunnel.

**Ticks pause while the saved files are compacted,** so use a fast disk. That happens a minute after the start, about three times a day, and whenever the log of changes has grown by some megabytes. With two seconds for each sync, ticks stopped for 6 and then 12 seconds.

## Memory
The broker's memory limit is `STET_MEMORY`, such as `64M`, or else the container's or the machine's. **256M is enough for a full book of the largest formulas.** Otherwise it depends on the book:

| Memory | Short formulas, each with a limit | Formulas that name 50 topics |
|-|-|-|
| 16M, the least | about 2,500 | about 370 |
| 32M | a full book | about 1,500 |
| 64M | a full book | about 3,400 |
| 96M | a full book | about 5,100 |
| 192M | a full book | a full book |

The first kind is like `item.7 = gold.22k * 8.7 + 7`, and the second has 900 bytes of text. Long names take more. The figures leave room for as many counters as are let in, each with the longest list.

- A definition or a limit that would leave too little memory to serve the book gets `ERR not_saved`, and the log says why. Nothing changes, and the connection stays open. Drop some topics, or restart with more memory.
- However full the book is, ticks, `WATCH`, `LIST`, `DROP` and a new amount for a `SET` figure all work, also after a restart with the same memory. So does changing or removing a limit.
- After thousands of formulas have been dropped or replaced, the memory that they freed may not suit new ones, and the refusal can come sooner. It then applies to every `DEFINE`, even of a smaller formula. A restart wins that memory back.
- If the saved book is too large for the memory, the broker exits with 2 before it listens, and says how much it needs. The data still opens with more. It has to read the book to find that out, so a container that can't even hold the book may kill it first, with no message.

## The protocol
A request is one line of up to 16 KB. Its reply is `OK …` or `ERR word …`.

| Who | Request | Meaning |
|-|-|-|
| all | `HELLO role token` | Has to come first. The role is `office`, `feed` or `counter`. |
| office | `BASE topic FROM feed QUIET 30s` | A figure that this feed publishes, and that's withdrawn when it's this many seconds old. |
| office | `SET topic amount` | A figure that holds until it's changed, such as a margin. |
| office | `DEFINE topic = expression ROUND mode TO step` | A formula. This, `BASE` and `SET` replace any earlier definition. |
| office | `DROP topic` | Removes a topic that no formula names, and its limit. |
| office | `LIMIT topic low TO high`, optionally with `JUMP 2%` | Sets or replaces the topic's [limit](#limits). `LIMIT topic NONE` removes it. |
| office | `SUSPECTS` | `OK n`, and then the n base topics that are suspect, watched or not, by name in byte order. |
| office | `TRUST topic amount` | Makes the amount a base topic's level. |
| office | `LIST` | `OK n`, and then n lines, in an order in which they can be sent again: the definitions, and then the limits by name in byte order. Sending a full book's to an empty broker takes seconds. |
| office | `STATUS` | Counts the topics, those being watched, and the calculations since the start. |
| feed | `TICK topic=amount …` | Publishes the feed's own figures together, and skips the other topics. |
| counter, office | `WATCH topic …`, optionally with `EVERY 10s` | Replaces this connection's list of up to 200 topics, and its [pace](#paces). An empty list stops the batches. |

- A **topic** is up to 64 of `a-z`, `0-9`, `.` and `_`, and begins with a letter. There can be 10,000.
- An **amount** has up to eight decimal places, and lies within 92 billion of zero. It's shown with at least two places.
- An **expression** has topics, amounts, `+ - * /` and parentheses. It may have 50 terms, counting each leading minus as one, in 1,000 bytes. It's worked out exactly and then rounded once, to a multiple of the **step**: 0.01 for the paisa, or 10 for ten rupees. A formula that names another topic uses that topic's rounded rate.
- A **mode** is `half_up`, `half_down`, `half_even`, `up` (away from zero), `down` (toward zero), `ceiling` or `floor`.
- A **tick** skips each topic that's another feed's, a `SET` figure, a formula or undefined, and its reply names them in the tick's order, as in `OK skipped zinc.usd usd.inr`. With none skipped, it's plain `OK`. If no topic is the feed's own, it's `ERR not_yours` with the first. A mistake of syntax in any part refuses the whole tick.
- A **batch** has every topic on the list, and replaces the batch before it, so show it when `END` arrives. Its number only goes up, until the broker restarts. That number belongs to the board, so the batch that answers a `WATCH` repeats the last one's if there has been no tick, withdrawal, `TRUST`, or change of definition or limit in between. Show it all the same. A topic is withdrawn as `quiet`, `division_by_zero`, `out_of_range`, `suspect`, or `undefined` if it has been dropped.
- A watching client also gets **`ALIVE`** every five seconds, unless a batch takes its place. A counter should blank its rates if the connection closes, or if it hears nothing for 15 seconds.

The broker allows one connection for each 512 KB of its memory limit, if it has the file descriptors. Counters may hold seven eighths of them, such as 112 of 128, so that there's room for the feeds and the office. Past that, a counter's `HELLO` gets `ERR full`.

src/rejection.stet lists the errors, such as `ERR cycle a c b`. A refused request changes nothing. If the disk fails, a definition or a limit gets `ERR not_saved`, or `ERR maybe_saved`, after which it's safe to send it again. It also gets `ERR not_saved` if there's too little [memory](#memory). The broker closes the connection after a failed `HELLO`, `ERR unknown_command`, `ERR too_long` and `ERR full`.

Every whole line that reaches the broker is handled, in order, even if its sender has hung up or doesn't read the replies. A line that's cut off isn't, and nor is any after an error that closes the connection. **The network may still lose lines, so only a reply confirms one.** That's likeliest when a client closes just after sending a lot.

Even with no pace, a rate can be older than it looks, in two ways:
- Counters don't confirm batches. So one that has stalled first reads the old batches and heartbeats that the network was holding, which can be thousands, before it gets the newest set.
- Ticks carry no time. So the broker doesn't see a delay in the network, or from before the feed was signed in. Such a tick counts as fresh, and can replace a newer one from the feed's other connection.

## Paces
On a busy day a price can change faster than a customer can read it. A counter, or the office, can end its `WATCH` with a **pace**, in whole seconds from 1 to 300:

    WATCH gold.24k gold.22k EVERY 10s

Any other use of `EVERY` is `ERR syntax`. The two words don't count among the 200 topics.

- Each accepted `WATCH` gets a batch at once, unless its list is empty, and replaces the pace. Without `EVERY` there's none.
- A change in price from a tick or `TRUST` brings no batch until that many seconds have passed since the connection's last one. It then gets one batch with the newest set, unless that's the same as its last. A change that comes later is sent at once.
- **A withdrawal never waits,** whatever its reason. It brings the whole newest set at once, and the wait starts again. **A rate that a tick or `TRUST` brings back does wait,** like any other new price. Sending `WATCH` again gets it sooner.
- **A definition or a limit never waits.** When a `BASE`, `SET`, `DEFINE`, `DROP` or `LIMIT` is accepted, on any topic, each connection whose last batch differs from the newest set gets that set at once, and its wait starts again. Any other's wait goes on. A refused request ends no wait.
- `ALIVE` keeps coming during the wait, and doesn't restart it. So on a paced connection it doesn't mean that the prices are the newest.
- A pace affects no other connection, and delays no reply.

## Limits
A limit keeps a wrong figure from becoming a selling price. It applies at once, and stays through every redefinition of its topic.

    LIMIT gold.usd 1500 TO 5000 JUMP 2%
    LIMIT margin 0 TO 0.1
    LIMIT gold.22k 5000 TO 12000

The range includes both ends. The percentage is an amount above 0 and up to 100.

- A `SET` outside its topic's range gets `ERR outside_limit`, and so does a `LIMIT` that would exclude the present `SET` amount.
- A formula whose rounded rate is outside its range is withdrawn as `suspect`. One that has no rate keeps its own reason, and formulas pass `suspect` on like any other.
- A base topic is withdrawn as `suspect` while its newest figure is outside the range, or jumps. The tick's reply is as usual, and the figure ages like any other, so in the end the reason is `quiet`. The next good figure brings the rates back, and so does a changed limit that the newest figure passes.

A base topic's **level** is its last figure that wasn't suspect, also from before it had a limit. A figure **jumps** if it differs from the level by more than the percentage of the level's absolute value. A suspect, skipped, stale or overtaken figure never moves the level. Each good figure does, so **only the range catches a drift by small steps.**

The level outlasts a quiet spell, a restart and every redefinition, even to another feed. It acts and moves only while its topic is a base topic. **Only `DROP` forgets it,** and for good once that gets `OK`. With no level, only the range applies to the next figure. Data from before levels were saved opens with none.

Levels are saved in the background, so a tick doesn't wait for that. A clean stop keeps the newest, and if they can't be saved then, the broker doesn't exit with 0. **A crash may lose the last five seconds of a level's moves, or more if the disk is failing.** That includes a move by `TRUST`.

A level also stays when a later range excludes it, and **`TRUST` is then the way on.** If a wrong 265 was shown before the office set 1500 to 5000 with a `JUMP`, the right 2650 is a jump until the office sends `TRUST gold.usd 2650`.

When the market really has moved, `SUSPECTS` gives a line such as `gold.usd 2801.00 jump 2648.94`, with the figure and the level. A figure outside the range is given as `gold.usd 265.025 range`. `TRUST gold.usd 2800` then sets the level, and the newest figure, if it's still fresh, is judged against that at once, even one that was good. If it passes, it's shown and becomes the level. `TRUST` never supplies a figure or changes its age. It gets `ERR not_base` for any other kind of topic, and `ERR outside_limit` for an amount outside the range.

## What's proved
The **board** is the broker's present set of figures and rates. The proofs cover what's on it, and what a connection chooses to send when it looks at it. **That a connection looks after each change, and on time, is only tested,** so prompt delivery isn't proved, even of a withdrawal. A paced or stalled counter can still be showing a price that has left the board.

Rates:
- **A batch never mixes old and new values.** Its rows come from the board at one moment, and every rate there follows from the present values of its inputs. The same definitions, limits, figures and levels give the same rate, or the same reason for withdrawing it, whatever came before.
- **Rates are exact.** A rate is its formula's exact value, rounded once in the stated way, and so is less than one step from it. A formula with a withdrawn input is withdrawn for the first such input's reason. Any other is withdrawn only if it divides by zero, or its result doesn't fit or is outside its range. Reading a formula's text, including which input comes first, is only tested.
- **Only what's watched is calculated,** with all that it's built on. Keeping track of who watches what is only tested, and so is skipping a formula whose inputs haven't changed.

Figures:
- **No rate on the board outlives its figures.** When the board checks the time, it drops each figure that's too old, and withdraws every rate that's built on it. It checks before every tick, `TRUST`, `SUSPECTS`, `WATCH` of a topic, change of definition or limit, and held price that falls due. It also knows exactly when the next figure runs out. That a timer makes it check then is only tested, and so is working out when a tick arrived.
- **No figure is withdrawn early.** As time passes or definitions change, the board keeps every figure that's still fresh and still its feed's. A tick never removes a figure, or replaces it with one that's dated earlier.
- **Only a figure's own feed changes it or makes it fresh.** A tick is accepted exactly when at least one of its topics is its feed's. All of that feed's figures in it are then set together, unless they're too old or a later one has overtaken them. The other topics are skipped. That the reply names them is only tested.

Limits:
- **No rate on the board is outside its range,** or built, by any chain, on a suspect topic. A topic is suspect only if it fails its own limit or has a suspect input.
- **No tick gets a jump shown, once its topic has a level.** A tick moves a level only to a figure that passes the limit. Time and watchers leave levels alone, and no redefinition loses one. `TRUST` changes only its own topic's level, and no figure.
- **A saved level is removed exactly when its topic is dropped,** and levels from before the office's last change are never saved after it. That the board's levels are saved on time and at a stop, and are put back on it at the start, is only tested.
- **`SUSPECTS` finds every suspect base topic,** and no others. The text and order of its reply are only tested, and so is which error a refused `TRUST` or `LIMIT` gets.

Saved definitions and limits, starting from an empty data folder:
- **No formula depends on itself,** by any chain, or names an undefined topic. That holds on the board too.
- **A limit never outlives its topic, or excludes its `SET` amount.** A redefinition leaves it as it is.
- **No other change is refused,** apart from a 10,001st topic, and a `DROP` or `LIMIT` of one that isn't there. Refusals for syntax, an unknown feed, a failing disk or too little memory are only tested.
- **A definition or a limit gets `OK` only if the check of memory allowed it.** Given estimates of the book's size before and after, that check never lets it grow past the broker's bound. The estimates and the bound are only tested, and so is everything that [Memory](#memory) promises.
- **A change affects just its own topic,** and gets `OK` only once the store has confirmed it.
- **The board's copy has exactly the definitions and limits that were saved when it was made,** provided that a copy that's made by patching is given the one before it. That the board does so, and gets a new copy after each change and before the next, is only tested. So is that a saved formula reads back the same. A library puts the definitions in order, and its answer is checked on every call, so a wrong one would be a panic.

Batches and paces:
- **Each change to the board raises the batch number,** whether it's to a definition, limit, figure or level. Nothing lowers it.
- **`ALIVE` hides no withdrawal.** It's chosen only if the board still agrees with the connection's last batch, apart from prices that its pace is holding back.
- **A new price from a tick alone never brings a paced batch early.** Only a withdrawal does, or a change of definition or limit that left the board different from the connection's last batch. Each batch starts a whole wait, and only another batch or an accepted `WATCH` moves it.
- **A connection that looks at the board holds back only prices, and only until its wait ends.** If it finds a new withdrawal, or such a change, it chooses the newest set at once, unless it has that already. Its first look after the wait chooses the newest set, if that differs, with or without a tick. With no pace, it holds nothing back. Reading `EVERY`, timing the wait, and that no pace delays another connection, are only tested.

Access:
- **Only the office changes or lists definitions and limits,** or uses `TRUST` or `SUSPECTS`. A feed can't watch anything. A client gets a role and a name only if the library's check of that role's tokens passed. That check itself is only tested, and so is refusing to start with missing, shared or short tokens.
- **Counters keep to their share.** A counter is served only once it has a place, and no other client takes one. A place is refused exactly when it would take the counters past seven eighths of the connections. Giving or freeing a place leaves the others alone. That a connection keeps its place until it ends, and then frees it, is only tested. So is the number of connections that the share is taken from.

The proofs about saving and roles assume that some unproved library code, such as the store's, works as its authors say.

The rest is only tested. That includes reading requests, handling those whose sender has gone, writing batches and when they're sent, the limits on slow connections, that confirmed definitions and limits survive a crash, and that no token is logged or saved. The tests run the whole server on a simulated network, disk and clock, and compare its timers, paces and levels with plain models. test/exact_rates.py sends the built program random ticks, definitions, limits, trusted amounts and watch lists, good and bad, from two feeds, the office and three counters, and checks each reply and batch against Python. slow/largest.stet, which has to be started by hand, runs it with 10,000 of the longest formulas, each with a limit, a tick that's full of skipped topics, 199 paced counters, a feed that outruns it, and 10,000 suspects. test/crowd.stet fills it with counters under a small memory limit, and then signs in a feed and the office. test/hang_ups.stet closes and resets real connections that have lines unread. test/restore.stet and test/full_books.stet load full books, each within a minute. test/wide_book.stet and test/any_book.stet fill brokers that have little memory, the second with books of random shapes and a full crowd of counters, and check that they go on serving, also after a crash.

## How it's built
- **fractions**, **formulas**, **limits**, **books**, **plans** and **boards** are the core, in that order, and nothing in them waits.
- **catalog** saves the definitions, limits and levels, and **room** says how large a book the memory can serve. **hub** holds the live board and its timers, with **audience** for who is watching. **level_saver** copies the board's levels to the catalog.
- **talk** handles a connection, with **protocol** for its lines, **outlets** for its writes, **access** for its role, **places** for the counters' share, **arrivals** for its ticks' ages and **watchers** for its batches and their pace.
