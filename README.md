# In Line Behind Myself

A puzzle game in a web page. A border station has six windows, a tour group that needs its papers
stamped, and one minute until the train leaves. Then the minute begins again, with your previous
self repeating everything you did. There are seven days to win, each with a par to meet.

    stet run --watch    # serves it on port 8080, and needs Node 22.15 or later
    stet test           # a few of the tests need Chromium
    stet prove

It's written in Stet, whose pages are experimental. It has only been tried in Chromium.

## How to play

- **Click a tourist** to collect their papers or hand them back, **a window** to queue for its
  stamp, or **another self** to pass papers. Point at any of them first, to see what would happen.
- **Queue with empty hands** to hold a place. A later self can bring the papers before your turn.
- The clock waits while you think. **End this minute** brings you back as a new self, up to eight.
- **Drag along the timeline** to wait or to go back, and click a number there to take over that
  self. The scissors beside a flag cut a recording short, and Undo takes back any change to one.
- You win when every tourist has their stamped papers back by 1:00, with nothing flagged.

The **?** button lists the keys, and **Show me** plays a solution. Your recordings and stars are
kept in the browser. If two tabs play the same day, the recordings that were saved last are kept.

## The rules, and what's proved

Time moves in whole seconds. Within a second, the self with the lower number acts first.

**Earlier selves repeat their recorded actions exactly.** It's proved that in every second each self
tries just the action on its tape, and that the action is either done as recorded or flagged. No
self's action moves another. Giving an errand changes only your own tape, and the minute's coming
round changes none. Stepping up to a counter is a recorded action too, so a self neither goes early
nor waits longer: if someone is still ahead of it, it's flagged and steps aside.

**An action that has become impossible is flagged with its cause.** It's proved that a flag's cause
is true at that moment and bears on that action, and that the tapes count as a win exactly when
every tourist holds fully stamped papers at 1:00 and no action was flagged. Listing the flags and
putting them into words are only tested.

**Each window serves strictly in arrival order.** It's proved that whoever is at a counter joined
before everyone else in that line, with a tie going to the lower number. Nobody steps up to a clerk
who is busy or hasn't opened, or joins a line after it has shut.

**A window stamps only papers that have the required earlier stamps.** It's proved that every stamp
comes after all that it depends on, that papers gain only the stamp of the window where their holder
is being served, and that a clerk who finishes does stamp papers that are ready. The table of which
stamp needs which is only tested.

**A document has one holder at a time.** Its holder is a single field, so it can't have two. It's
proved that papers change hands only by a pass from their holder to someone at the same place, and
that a self carries at most one tourist's papers. A self who is just setting off still counts as
being where it started.

The rest is only tested: how long walks and turns take, turning a click into actions, the clock,
Undo, saving, the advice, and what's drawn. A page test wins each day at par by clicking. Par is the
best solution that was found, and isn't known to be the least. Tests check when each sound is due,
but not how it sounds.

## The code

It's all in site/src.

- rules/ has the station and its claims, the replay of the tapes, and the planning of an errand.
- game/ has the days and their solutions, the state of play, what's saved, and the wording. Like
  rules/, it has no vars or views.
- scene/ draws the hall in SVG, and makes its sounds.
- panels/ has the rest of the page, and session.stet has the state that they share.

The page uses Stet's look, icons, tabs, dialog, toasts, tooltips, shortcuts and extra/undo. It leaves
out extra/data_table, since the tour group is a short list and the timeline is a chart, and
extra/zoomable, since on a phone the buttons under the hall are quicker to use than zooming in.
