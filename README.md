# In Line Behind Myself

This is a puzzle game in a web page, in which your teammates are recordings of yourself. A border
station has six windows, a tour group that needs its papers stamped, and one minute until the train
leaves. Then the minute begins again, with your previous self repeating everything you did. There
are seven days to win, with as few selves as you can. After that, you can make days of your own and
send them to friends.

## Start the game

You need Stet, and Node 22.15 or later. Run this at the top of the project, and open
http://127.0.0.1:8080.

    stet run --watch

Stet's pages are experimental, and this one has only been tried in Chromium.

## Win Monday

Ada needs the Photo and Passport stamps, and Bruno needs Visa as well. One self hasn't time for
both. Click **Get in line**, and then click these in order. The clock waits while you think.

| Click               | What happens                                     | The clock stops at |
|---------------------|--------------------------------------------------|--------------------|
| Ada                 | You collect her papers.                          | 0:04               |
| The Photo window    | They get their first stamp.                      | 0:18               |
| The Passport window | They get their second.                           | 0:28               |
| Ada                 | You hand them back, and she boards.              | 0:31               |
| End this minute     | You come back as No. 2, and No. 1 repeats that.  | 0:00               |
| Bruno               | You collect his papers.                          | 0:04               |
| The Photo window    | You wait in line behind yourself, for his stamp. | 0:27               |
| The Passport window | He gets his second stamp.                        | 0:37               |
| The Visa window     | He gets his third.                               | 0:47               |
| Bruno               | You hand his papers back, and the day is won.    |                    |

The page plays the minute back, gives you three stars, and says "Monday took 2 selves, which is
par."

## How to play the other days

- **Click a tourist** to collect their papers or hand them back, **a window** to queue for its
  stamp, or **another self** to pass papers. Point at any of them first, to see what would happen.
- **Queue with empty hands** to hold a place. A later self can bring the papers before your turn.
- **End this minute** brings you back as a new self, and there's room for eight.
- **Drag along the timeline** to wait or to go back, and click a number there to take over that
  self. A round blue mark in two of its lanes is a handover between those selves. On a touch screen,
  a tap or a sideways drag moves the clock, and a swipe that scrolls the page leaves it alone.
- If you get in an earlier self's way, its action is **flagged**. The scissors beside a flag cut
  that recording short.
- **Erase** wipes your recording, and nobody's number changes. **Remove** takes you out altogether.
- **Undo** takes back any change to a recording, a removal or the end of a minute, and **Redo** puts
  it back.
- **Show me** plays a solution, and the **?** button lists the keys.

## The rules, and which are proved

Each rule below is listed under **Proved** or **Only tested**. `stet prove` shows that a proved rule
holds for every input. `stet test` tries the others on examples and on generated games, and many of
its tests need Chromium.

The proofs are about the game's rules and state. Which control does what, what's drawn, the
browser's storage, and that the game never crashes or hangs are only tested. So are the clock's
speed, which self you come back as, touch, and when each sound is due. Nothing checks how it sounds.

Below, an *errand* is what one click records, a *cut* is the scissors or Erase, and a *step* is what
one Undo takes back.

### The station

**Proved,** for any tourists and windows:

- A minute starts with every self at the door, and every tourist holding unstamped papers. In each
  whole second, every self tries one action, in order of number, and then the clock ticks. Nothing
  else happens, so these rules hold all minute long.
- Earlier selves repeat their recordings exactly. Each tries just the action on its recording, which
  is either done as recorded or flagged. No self's action moves another. A walk ends where it was
  going, and a walk or a turn lasts just its time.
- Stepping up to a counter is a recorded action too, so a self neither goes early nor waits longer.
  If someone is still ahead of it, it's flagged and steps aside.
- An action is flagged exactly when it's impossible, which `is_possible` in rules/obstacles.stet
  spells out. The flag's cause is true at that moment, and has to do with that action. The list of
  flags leaves none out and makes none up.
- Each window serves strictly in arrival order, with a tie going to the lower number, and its line
  is listed in that order. Nobody steps up to a clerk who is busy or hasn't opened, joins a line
  after it has shut, or holds a place from elsewhere.
- Every stamp comes after all that it depends on. Papers gain a window's stamp exactly when their
  holder's turn there ends and they're ready for it, and never lose one during a minute.
- Papers at a counter are always ready for its stamp, so a place-holder who is handed some that
  aren't is flagged. One whose hands are still empty takes its turn unflagged.
- A document has one holder at a time, and a self carries at most one tourist's papers. They change
  hands only by a pass from their holder to someone at the same place. A self who is just setting
  off still counts as being where it started.

**Only tested:**

- Walks and turns are given the right times, each day has the right hours, and the table of which
  stamp needs which is right.
- The list of flags gives each one once, in order of time and in the right words.

### Recordings

**Proved:**

- While you play a day, you can change a recording only by an errand, a cut, a removal, Undo, Redo
  or Start over. Moving or running the clock, ending the minute, taking over a self and leaving the
  finale never do.
- An errand changes only your own recording, and nothing on it before the errand's starting second.
- A cut changes one recording, and keeps it up to its last turn or pass before the cut.

**Only tested:**

- A click is turned into the right actions, from the right second, or is ignored when it should be.
  Even that it records anything at all is only tested.
- Changing day or reloading changes no recording.

### Winning

**Proved:**

- You win exactly when every tourist holds fully stamped papers at 1:00, and no action was flagged.
  The flags and the win always come from the present recordings, played on the present day.
- Only a win reaches the finale, and ending the minute with the clock stopped always shows a win its
  finale.
- Saving a game changes only its own day's best result, only if it's a win, and never for the worse.
  So Undo and Redo can't cost a star.

**Only tested:**

- Stars come from the selves used in your own best win, against the day's present par. Par or better
  earns three, one self more earns two, and any other win earns one.
- Each of the week's days can be won at par by clicking. That par is the best solution that was
  found, and isn't known to be the least.

### Removing a self

**Proved:**

- Unless clicks are being ignored, you can be removed exactly when another self has a recording,
  even if you have none.
- The others are then numbered from 1 in the order that they had, with no gap, not even one that
  Erase left. Each keeps every action at its second. You carry on as the last of them, stopped at
  the second that the clock showed.
- A handover between two who stay is still between those two. One with the removed self, or with an
  erased one, stays on its recording and is always flagged. It never passes to whoever has that
  number next.
- One Undo brings back the recordings, the self and the second.

**Only tested:**

- Remove takes out the self that you're playing, and doesn't ask first. It's disabled when you're
  alone in the hall, between minutes, and while a winning errand plays out. A double click removes
  only one.
- A handover whose other self has gone is said to be with "a removed self", until you cut it or
  record over it.
- Those who are left have the same minute as after Erase. If they win, that counts at once for stars
  and par, and Undo doesn't take those away. The finale waits for **Play it back**.

### Undo and Redo

**Proved:**

- Every change that you make to a recording leaves a step back, and clears Redo. No step is dropped
  from Undo until it has 1,000.
- Moving the clock, taking over a self and a refused errand leave Undo and Redo alone.
- Undo and Redo each restore just the nearest step. Redo puts back the recordings, the self and the
  clock's second from just before the last Undo, with the clock stopped.
- A day that you come back to has the recordings and steps that were kept for it, unless the game
  finds that other recordings have been saved for it. Then it opens with those, and no steps.

**Only tested:**

- Every day, the week's or your own, has its own recordings, Undo and Redo, which are kept as you
  leave it.
- Letting the minute run out is a step, so it clears Redo too.
- A new step holds the right self and second. Generated clicks compare Undo and Redo with a simple
  model.

### The advice under the hall

**Only tested,** by clicking whatever it names at every second of generated games:

- It tells you to click a particular tourist, window or self only if that click would do what it
  says. It counts papers that another self brings or takes in the second when your next errand would
  start.
- If a handover leaves it no click to offer for your papers, it says who takes or brings them, and
  when.
- When a place-holder is flagged for papers that can't be stamped, it says to take them back, if
  that would clear the flag and raise no other.

Its general hints aren't checked against a click, and it may offer a window that flags another self.

### My days

The **My days** tab lists the days that you've made or been sent, which play like the week's. **New
day** starts from Ada alone, and **Remix** from any day's title, tourists and windows. A day's par
is the fewest selves in any win of it, yours or a link's, and **Show me** plays that win.

**Proved:**

- There are at most 20 days.
- A day has 1 to 8 tourists. Each arrives from 0:00 to 0:59, and wants at least one stamp, along
  with all that it depends on. A window takes 1 to 20 s, opens from 0:00 to 0:59, and has a last
  second to join from 0:00 to 1:00.
- A day that has a par can be won with that many selves, since recordings are replayed before they
  can set one, even those read from the browser. Whatever is then played, edited, deleted or
  received, the win that's kept wins the day as it now stands, and your best is never below par.
- Of two wins, the one with fewer selves is kept, or the first seen on a tie.
- An edit changes no other day, and keeps its own day's recordings unless the tourists change.
- Delete waits for a yes. So does Save, once the editor has noticed a change of tourists.

**Only tested:**

- A title has 1 to 30 characters. A name has 1 to 10, and an initial that no other has in either
  case. A character is what a reader sees as one, such as É, 李 or a flag, and can take any number
  of bytes. So that its link fits, a day's title and names may take 800 bytes in all, which is over
  7 for each character that they can have. These limits are checked at every save and load.
- Spaces round a title or a name are dropped, and a time can be typed as `0:15` or `15`.
- Every win by clicking counts.
- Changing the title or a name loses nothing. Changing arrivals, stamps or windows keeps your steps,
  and drops every win but that of your present recordings, if they still win.
- Adding or removing a tourist clears the day's recordings, steps and wins. The editor notices that
  even if you've only swapped one tourist for another.
- Leaving the editor by a tab or a link is the same as Cancel.

### Links

**Copy link** gives a link that holds one of your days and its par's win.

**Proved:**

- Reading a link that the game wrote gives the same design and the same win.
- Opening one leads to a day with just that title, tourists and windows. That's your oldest such day
  if you have any, and otherwise it's added. A good link is refused exactly when it would make a
  21st day.
- A link changes no recording, no best result and no other day. It never adds a star, though a
  better win lowers par, which can cost you some.

**Only tested:**

- A link reaches the clipboard, and has at most 2,000 characters after the page's address. Once it's
  opened, it's taken out of the address, so a reload doesn't open it again.
- A link that can't be read, breaks the limits or doesn't win changes nothing.
- Its recordings can hold only the kinds of action that clicks record, so nobody walks back to the
  door, or passes papers between two others. Its win keeps the station's rules, but nothing checks
  that clicks could time each action just so.

## The fine print about saving

All of this is **only tested,** apart from the one rule that's marked as proved. So it isn't proved
that one tab never undoes or saves over another's work. Generated clicks compare two tabs' saves
with simple models, with the storage full too. A browser that's killed, or two tabs that save at
once, may lose work.

### What's saved

- Your recordings and stars are kept in the browser, and your own days are saved apart from the
  week. A reload goes back to the day or the list that was used last.
- Each day's nearest 20 steps each way are saved too. They're the steps that led to the saved
  recordings, whichever tab took them.
- If there's no room to save, a notice says so, and you can play on. Once there's room, your next
  step on any day saves all that's unsaved.
- If there's room for the recordings but not for the steps, there's no message, and the next save
  tries again.

### Two tabs

- When another tab changes a day's recordings, this tab carries on from them and forgets its own
  steps for that day, even while it's showing a different one. A step that changes no recording,
  such as removing a last self that has recorded nothing, doesn't show in another tab.
- Another tab's edits and deletions of your days show here too.
- **Proved:** if you've changed only the title or names, the design that Save makes has just those
  changes, and keeps whatever else is in the day's present design. Any other edit replaces the
  design whole, so the later Save stands. That the editor hands over the present design, and that
  the wins then stay, are only tested.
- If your names and another tab's clash, nothing is saved, and the editor shows both with the
  reason.
- If another tab has added or removed tourists, Save asks first, even for a new title. A yes puts
  your whole draft in place of the day, as a change of tourists.
- If another tab saves the week while this one has work on the week that it had no room for, this
  tab can't save the week again until it's reloaded, which drops that work. The same goes for My
  days. The other tab's work is kept, and a warning that can't be dismissed says so.

### Damaged saves

- Damage within one saved day costs that day at most. One of yours is dropped, and one of the week's
  starts afresh. The tests spoil each value and name in a day's part of a save in turn.
- If damage gives two of your days the same id, both are kept. If it gives two of the week's the
  same name, nothing says which is real, so that day gets the better stars and the recordings that
  suit it better.
- A save can't be told apart into days if it isn't JSON, or if its list of days or My days' next id
  can't be read. Then the whole week, or all of My days, starts afresh.
- Saved recordings are checked against their day as they're loaded. If they don't fit, the day
  starts afresh, and they're saved over. The game's own saves always fit.
- A saved win that doesn't win stops counting. A saved best result is believed, unless it's below
  the par of one of your days.
- A day's saved steps are dropped if they're spoiled, which costs no recordings or stars.

## The code

It's all in site/src, and app.stet puts the page together. These two folders have no vars or views,
and hold most of the claims:

- rules/ has the station, the replay of the recordings, and the planning of an errand.
- game/ has the days and their solutions, the state of play, Undo's steps, the links and the
  wording. saves.stet gives either kind of day as one `SavedDay`, and salvage.stet reads a damaged
  save. form.stet decides what the editor's Save does. outlook.stet finds the facts that advice.stet
  puts into words.

The state that the page shares is in the files at the top:

- session.stet has the game that's being played, and screens.stet has which screen is showing.
- pointer.stet has what's being pointed at, and keys.stet has the keyboard's shortcuts.
- editing.stet adds and changes your days.
- saving.stet has all that's kept in the browser, and says when it's written.

scene/ draws the hall in SVG and makes its sounds, and panels/ has the rest of the page. Play and
playbacks both run their clocks by frames.stet.

A file's tests are beside it. They share player.tests, which opens the page and clicks through it,
and game/samples.tests, which has days and recordings. Damaged saves are tested in spoiled.tests,
and a full storage in unsaved.tests.

The page uses Stet's look, icons, tabs, dialog, toasts, tooltips and shortcuts. It leaves out
extra/undo, since a save has to list the nearest steps and that package doesn't give them out. It
also leaves out extra/data_table, since the tour group and My days are short lists with nothing to
sort, the editor is a form and the timeline is a chart. And it leaves out extra/zoomable, since on a
phone the buttons under the hall are quicker to use than zooming in.
