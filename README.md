# In Line Behind Myself

A puzzle game in a web page. A border station has six windows, a tour group that needs its papers
stamped, and one minute until the train leaves. Then the minute begins again, with your previous
self repeating everything you did. There are seven days to win, each with a par to meet, and then
you can make your own and send them to friends.

    stet run --watch    # serves it on port 8080, and needs Node 22.15 or later
    stet test           # a few of the tests need Chromium
    stet prove

It's written in Stet, whose pages are experimental. It has only been tried in Chromium.

## How to play

- **Click a tourist** to collect their papers or hand them back, **a window** to queue for its
  stamp, or **another self** to pass papers. Point at any of them first, to see what would happen.
- **Queue with empty hands** to hold a place. A later self can bring the papers before your turn.
- The clock waits while you think. **End this minute** brings you back as a new self, up to eight.
- **Drag along the timeline** to wait or to go back, and click a number there to take over that
  self. The scissors beside a flag cut a recording short. On a touch screen, a tap or a sideways
  drag moves the clock, and a swipe that scrolls the page leaves it alone.
- **Erase** wipes your recording, and nobody's number changes. **Remove** takes you out altogether.
- **Undo** takes back any change to a recording, a removal or the end of a minute, and **Redo** puts
  it back.
- A round blue mark in two lanes of the timeline is a handover between those selves.
- You win when every tourist has their stamped papers back by 1:00, with nothing flagged.

The **?** button lists the keys, and **Show me** plays a solution. When a place-holder is flagged
for papers that can't be stamped, the advice says to take them back, if that would clear the flag
and raise no other.

The advice tells you to click a particular tourist, window or self only if that click would do what
it says. It counts papers that another self brings or takes in the second when your next errand
would start. If a handover leaves it no click to offer for your papers, it says who takes or brings
them, and when.

## Removing a self

**Remove** takes out the self that you're playing, even one that has recorded nothing, and doesn't
ask first. It's disabled when you're alone in the hall, between minutes, and while a winning errand
plays out. A double click removes only one.

- The others are numbered from 1 with no gap, in the order that they had. That closes any gap that
  Erase left, too. You carry on as the last of them, stopped at the second that the clock showed.
- A handover between two who stay is still between those two, under their new numbers.
- A handover that one of them recorded with the removed self, or with an erased one, stays on its
  recording. It's flagged as being with "a removed self" until you cut it or record over it, and
  it never passes to whoever has that number next.
- A removal is one step, and one Undo takes it back completely. Like any step, it shows in another
  tab if it changes the recordings. Removing a last self that has recorded nothing doesn't.
- If those who are left win, that counts at once for stars and par, and Undo doesn't take those
  away. The finale waits for **Play it back**.

## My days

The **My days** tab lists up to 20 days that you've made or been sent. **New day** starts from Ada
alone, and **Remix** from any day's title, tourists and windows. They play like the week's, each
with its own recordings, Undo and Redo. Another tab's edits and deletions show here too.

- A title has 1 to 30 characters. There are 1 to 8 tourists, each with a name of 1 to 10 characters,
  an initial that no other has in either case, an arrival from 0:00 to 0:59, and at least one stamp,
  along with all that it depends on. A window takes 1 to 20 s, opens from 0:00 to 0:59, and has a
  last second to join from 0:00 to 1:00. A time can be typed as `0:15` or `15`.
- A character is what a reader sees as one, such as É, 李 or a flag. Spaces round a title or a name
  are dropped. One character can take any number of bytes, so to be sure that its link fits, a day's
  title and names may take 800 bytes in all. That's over 7 for each character that they can have.
- **Par** is the fewest selves in any win of that day, yours or a link's, and **Show me** plays that
  win, the first seen on a tie. Stars come from your own best win, against the present par.
- Changing the title or a name loses nothing. Changing arrivals, stamps or windows keeps your
  recordings and steps, and drops every win but that of your present recordings, if they still win.
- Adding or removing a tourist clears the day's recordings, steps and wins. Save asks first, even if
  you've only swapped one tourist for another.
- Leaving the editor by a tab or a link is the same as Cancel.
- If you've changed only the title or names, Save changes just those, and keeps whatever else
  another tab has saved meanwhile. If your names and its names clash, nothing is saved, and the
  editor shows both with the reason. For any other edit, the later Save stands.
- If another tab has added or removed tourists, Save asks first, even for a new title. A yes puts
  your whole draft in place of the day, as a change of tourists.
- **Copy link** gives a link with the day and its par's win, in at most 2,000 characters after the
  page's address. Opening it adds the day, or else opens your oldest with that title, tourists and
  windows. It's then taken out of the address, so a reload doesn't open it again.
- A link that can't be read, breaks the limits or doesn't win changes nothing. Its recordings can
  hold only the kinds of action that clicks record, so nobody walks back to the door, or passes
  papers between two others.

## Undo, and what's saved

- Each day has its own Undo, of 1,000 steps, which outlasts a change of day.
- Redo puts back the recordings, the self and the clock's second from just before the last Undo,
  with the clock stopped. A new step clears that day's Redo, and letting the minute run out is one.
  Moving the clock, taking over a self, a refused errand and changing day leave Redo alone.
- Your recordings and stars are kept in the browser, and so are each day's nearest **20 steps each
  way**. They're the steps that led to the saved recordings, whichever tab took them.
- When another tab changes a day's recordings, this tab carries on from them and forgets its own
  steps for that day, even while it's showing a different one.
- If there's no room to save, a notice says so, and you can play on. Once there's room, your next
  step on any day saves all that's unsaved.
- **The limit:** if another tab saves the week while this one has unsaved work on the week, this
  tab can't save the week again until it's reloaded, which drops that work. The same goes for My
  days. The other tab's work is kept, and a warning that can't be dismissed says so.
- A day's saved steps are dropped if they're spoiled, which costs no recordings or stars. If there's
  room for the recordings but not for the steps, there's no message, and the next save tries again.
- Your own days are saved apart from the week. A saved win that doesn't win stops counting. A reload
  goes back to the day or the list that was used last.
- Damage within one saved day costs that day at most. One of yours is dropped, and one of the week's
  starts afresh. If it gives two of yours the same id, both are kept. If it gives two of the week's
  the same name, nothing says which is real, so that day gets the better stars and the recordings
  that suit it better.
- A save can't be told apart into days if it isn't JSON, or if its list of days or My days' next id
  can't be read. Then the whole week, or all of My days, starts afresh.
- A best result that's read from the browser is believed, unless it's below one of your days' par.
  A browser that's killed, or two tabs that save at once, may lose work.

## The rules, and what's proved

The proofs are about the game's rules and state. Which control does what, what's drawn and the
browser's storage are only tested. Below, an *errand* is what one click records, a *cut* is the
scissors or Erase, and a *step* is what one Undo takes back.

**Time moves in whole seconds, and within one the self with the lower number acts first.** It's
proved that a minute starts with every self at the door and every tourist holding unstamped papers.
In each second, every self tries one action, in order of number, and then the clock ticks. Nothing
else happens, so the station's rules below hold all minute long.

**Earlier selves repeat their recorded actions exactly.** It's proved that in every second each self
tries just the action on its recording, and that the action is either done as recorded or flagged.
No self's action moves another. A walk ends where it was going, and a walk or a turn lasts just its
time. Working out those times is only tested. Stepping up to a counter is a recorded action too, so
a self neither goes early nor waits longer: if someone is still ahead of it, it's flagged and steps
aside.

**A recording changes only when you change it, here or in another tab.** It's proved that, while you
play a day, you can change a recording only by an errand, a cut, a removal, Undo, Redo or Start
over. Moving or running the clock, ending the minute, taking over a self and leaving the finale
never do. That a change of day or a reload doesn't is only tested. It's proved that an errand
changes only your own recording, and nothing on it before the errand's starting second. A cut
changes one recording, and keeps it up to its last turn or pass before the cut. Which second an
errand starts from, that it records anything at all, and when clicks are ignored are only tested.

**After a removal, the selves are numbered from 1 with no gap, in the order that they had.** That's
proved, and so is that you're the last of them, stopped at the second that the clock showed. Each
keeps every action at its second. A handover is still between the same two, or is always flagged if
one of them has gone. One Undo brings back the recordings, the self and the second. Unless clicks
are being ignored, you can be removed exactly when another self has a recording. That those who are
left have the same minute as after Erase, and that their win counts at once, are only tested.

**Undo and Redo bring back what you had.** It's proved that every change that you make to a
recording leaves a step back, and clears Redo. Undo and Redo each restore just the nearest step, and
Redo straight after Undo leaves the recordings, the self and the second as they were. No step is
dropped from Undo until it has 1,000. A day that you come back to has the recordings and steps that
you left, unless the game finds that other recordings have been saved for it. Then it opens with
those, and no steps. Finding that out is only tested, so it isn't proved that one tab never undoes
or saves over another's work. Keeping a day's steps as you leave it, saving and loading them, and
which self and second a new step holds are only tested too.

**An action that has become impossible is flagged with its cause.** It's proved that an action is
flagged exactly when it's impossible, which `is_possible` in rules/obstacles.stet spells out. A
flag's cause is true at that moment, and has to do with that action. The list of flags leaves none
out and makes none up. That it gives each once, in order of time, is only tested, and so are its
words. It's proved that papers at a counter are always ready for its stamp, so a place-holder is
flagged too if it's handed some that aren't, and that stops a win. One whose hands are still empty
takes its turn unflagged.

**Each window serves strictly in arrival order.** It's proved that whoever is at a counter joined
before everyone else in that line, with a tie going to the lower number, and that a line is listed
in that order. Nobody steps up to a clerk who is busy or hasn't opened, joins a line after it has
shut, or holds a place from elsewhere. Each day's hours, and looking them up, are only tested.

**A window stamps only papers that have the required earlier stamps.** It's proved that every stamp
comes after all that it depends on. Papers gain a window's stamp exactly when their holder's turn
there ends and they're ready for it, and never lose one during a minute. The table of which stamp
needs which is only tested.

**A document has one holder at a time.** Its holder is a single field, so it can't have two. It's
proved that papers change hands only by a pass from their holder to someone at the same place, and
that a self carries at most one tourist's papers. A self who is just setting off still counts as
being where it started.

**A win is earned.** It's proved that the flags and the win always come from the present recordings,
played on the present day. They're a win exactly when every tourist holds fully stamped papers at
1:00 and no action was flagged. Only a win reaches the finale, and ending the minute with the clock
stopped always shows a win its finale. Saving a game changes only its own day's best result, only if
it's a win, and never for the worse, so Undo and Redo can't cost a star. Counting the selves used,
and turning that into stars, are only tested.

**Each of your days that has a par can be won with that many selves.** Recordings are replayed
before they can set a par, whether they're yours, a link's or read from the browser. It's proved
that, whatever is then played, edited, deleted or received, the win that's kept for Show me wins the
day as it now stands, and that your best is never below par. The win with fewer selves is kept, or
the first on a tie. An edit changes no other day, and keeps its own day's recordings unless the
tourists change. Which edits keep your earlier wins, and that every win by clicking counts, are only
tested. A link's win keeps the station's rules, but nothing checks that clicks could time each of
its actions just so.

**A link opens exactly the day that was shared.** It's proved that reading a link that the game
wrote gives the same design and the same win. Taking one in leads to a day with just that design,
the oldest if there are several, and changes no recording, no best result and no other day. It
never adds a star, though a better win lowers par, which can cost you some. A good link is refused
exactly when it would make a 21st day. A link's length, the refusal of a damaged one, the clipboard
and the address are only tested.

**Your days keep to the limits, and to the station's rules.** It's proved that there are at most 20,
that their numbers of tourists, arrivals, turns and hours are in range, and that each tourist wants
a stamp and all that it depends on. Titles, names and initials are checked at every save and load,
by a check that's only tested. The station's rules above are proved for any tourists and windows.
It's proved that Delete waits for a yes, and that Save does too once the editor has noticed a change
of tourists. It's proved that the design which a new title or name makes has the day's present
arrivals, stamps and windows, and every other name as it stands, while any other edit replaces the
design whole. That the editor hands it the present design, that the wins then stay, noticing a
change of tourists, and the rest of the editor, are only tested.

That the game never crashes or hangs is only tested. Saved recordings are checked against their day
as they're loaded. If they don't fit, the day starts afresh, and they're saved over. That the game's
own saves always fit is only tested. So is that damage within one day costs no other, for which each
value and name in a day's part of a save is spoiled in turn.

The rest is only tested: turning a click into actions, the clock's speed, which self you come back
as, touch, and the advice. In generated games, each tourist, window or self that the advice names is
clicked, at every second. Generated clicks compare Undo, Redo and two tabs' saves with simple
models, with the storage full too. A page test wins each of the week's days at par by clicking. That
par is the best solution that was found, and isn't known to be the least. Tests check when each
sound is due, but not how it sounds.

## The code

It's all in site/src.

- rules/ has the station and its claims, the replay of the tapes, and the planning of an errand.
- game/ has the days and their solutions, the state of play, Undo's steps, what's saved, and the
  wording. It also has your own days, with their limits, the editor's draft and the links. Like
  rules/, it has no vars or views.
- scene/ draws the hall in SVG, and makes its sounds.
- panels/ has the rest of the page, and session.stet has the state that they share. unsaved.stet
  looks after what there was no room to save.

The page uses Stet's look, icons, tabs, dialog, toasts, tooltips and shortcuts. It leaves out
extra/undo, since a save has to list the nearest steps and that package doesn't give them out. It
also leaves out extra/data_table, since the tour group and My days are short lists with nothing to
sort, the editor is a form and the timeline is a chart. And it leaves out extra/zoomable, since on a
phone the buttons under the hall are quicker to use than zooming in.
