# Reviews

## 2027-01-08, of 702b611

One bug was found, in loading a damaged save. None was found in the station's rules or in Remove.

### What was tried

- The built page in Chromium, by mouse, keys and touch: Remove with Undo, Redo, a reload, a double
  click and a handover; two tabs; going Back to a tab after another had played; odd names and
  numbers in the editor; damaged saves; and 21 links to remixes of Sunday, with eight selves on one.
- A full storage with two tabs, in the simulated browser.
- 400 random games of 70 moves, on the week's days and on days with short turns and odd hours. Every
  removal left the same minute as Erase, and one Undo took it back. No errand was flagged as it was
  recorded, every win counted and came through a link, and the saved Undo steps read back.

### Bug: one spoiled day can take all of My days with it

- **Input.** Make two days, First and Second, and win each with Ada, Photo, Ada. In the browser's
  local storage, under `my_days`, change First's first `"takes":4` to `"takes":0`. Load the page.
- **Right answer.** My days lists Second, with its par and three stars. README.md says of your own
  days, "One that's spoiled is dropped". That's what happens with `"takes":21` or `"arrives":-1`.
- **What it did.** It shows "My days 0 of 20" and "You have no days yet", with no warning. Saving a
  new day then replaces the save. The old text is left under `my_days.unread`, and the page offers
  no way back to it. Changing First's `"best":1` to `"best":0`, or one `"wait"` to `"wiat"`, also
  empties the list.

No way was found to spoil a day by playing this build. But see the first question below.

### For the owner to decide

Each of these was seen, and is either documented or outside what README.md promises.

1. **Is a rollback to before Remove ruled out?** On one of two days, click Health, End, Ada, No. 1,
   and then take over No. 1 and remove it. The build from before Remove (b2711da) then shows no days
   at all. A tab that was merely left open on that build did no harm to the week's save.
2. **Should removing a last self that has recorded nothing show in another tab?** Click Ada and End,
   open a second tab, and click Remove No. 2 in the first. The second still has No. 2's lane. The
   ticket says that a removal "shows in another tab, like any other step", and README.md excepts it.
3. **Should Save ask before it drops wins?** Open a link, change Exit's "Join by" from 1:00 to 0:59,
   save, and change it back. Par and Show me are gone until the link is opened again.
4. **Should a rename undo another tab's edit?** Type a new title in one tab's editor. In another,
   make Photo take 2 s, and win. Save the title: Photo takes 4 s again, and par and the stars are
   gone. README.md says both "the later Save stands" and "Changing the title or a name loses nothing".
5. **Should a tab that once had no room save again?** Click Ada while the storage is full, make room,
   and play Tuesday in a second tab. The first tab's next errand still isn't saved, and nor is Ada.
   It does say "Your changes couldn't be saved on this device."

Two blemishes: at a window that takes 1 s, a self is never drawn at the counter. And "Change who's
in the tour group?" stays open after another tab has deleted the day.

### What's called proved

Each of these slips, made in a scratch copy, left all 163 claims proved. README.md now calls both
jobs only tested.

- `Progress.has_other_tapes` never notices that other recordings have been saved for a day.
- `Design.plays_like` ignores the windows, so a change of hours counts as a new name.

README.md also left another tab's change out of the things that can change a recording.

## 2027-01-08, a second look, of e4b66c9

The code is the same as above. Two small bugs were found, both in the advice under the hall, and
neither loses any work. None was found in the station's rules. The bug and the questions above
weren't tried again.

### What was tried

- The proved rules, as Chromium runs them. 600 random days with random recordings were compared with
  a model in Python. All 4,376 flags agreed in self and second, and so did every boarding time, and
  who held the papers at a random second.
- The advice, against what its click then does, in 22,500 random games of 40 moves on the week's days.
- The keys, with the focus on a tab, the slider, a dialog or nothing. The slider while the clock runs,
  and between minutes. A phone's screen, and a swipe on it.
- Links with a query, percent signs, text after them or 1.5 MB of junk, and Back and Forward after
  one. A title and names of emoji, Hebrew, Hindi and markup came through a link unchanged.
- Chromium's own storage, blocked and full, a tab frozen while another played, and a restart.
- 20 remixes of Sunday, each won with six selves, and 1,010 errands on one. The page loaded in half a
  second, and ran at 60 frames a second.

Each case below was seen in Chromium, in a fresh browser. "End" is End this minute, and "No. 1" is a
click on that self in the hall.

### Bug: the advice says that there's no time, and to Undo, for a tourist who catches the train

- **Input.** On Monday, click Ada, Photo, Passport, End, No. 1, Ada. Take over No. 1, and move the
  clock to 0:28, where its recording ends. A reload stops there by itself.
- **Right answer.** Advice that's true. No. 2 takes Ada's papers in that second and hands them back,
  so she needs nothing more, and there are 32 s left. At 0:29 it rightly says "Your hands are free."
- **What it did.** It says "There's no time to hand the papers back. Undo, and leave Ada to your next
  self." Beside that, the tour group's list has Ada "Aboard by 0:32".

### Bug: at a handover, the advice names a click that does something else, and raises a flag

- **Input.** On Wednesday, click Health, End, Greta, No. 1, Hiro. Take over No. 1, and move the clock
  to 0:08, where its recording ends. The advice is "No. 2 is left holding Hiro's papers. Click that
  self to take them once it's done." Click No. 2.
- **Right answer.** The click does what the advice said, or else the advice doesn't offer it. No. 2
  hands you Greta's papers in that second, so you have no hand free for Hiro's.
- **What it did.** It takes Greta's papers, and flags No. 2's own handover of them: "No. 2 can't pass
  Greta's papers from No. 2 to No. 1: No. 1 has them." Hiro's stay with No. 2.
- **Also.** On Monday, click Ada, Photo, End, No. 1, Passport, Ada, and take over No. 1 at 0:18. The
  advice is "Click the Passport window to get Ada's papers stamped." That click takes a turn with no
  papers, and flags No. 2, who was about to get them stamped.

Pointing at the target first gives a true forecast, but the buttons under a phone's hall have none.

### For the owner to decide

1. **Should a save that failed be tried again once there's room?** Win one of your days while the
   storage is full, dismiss the notice, and make room. Click Ada on Monday, go back to your day, and
   reload. Ada's errand was saved, but the winning errand, par and stars are gone. Nothing warned of
   that after the one notice. Unlike question 5 above, it takes only one tab.
2. **Should scrolling on a phone move the clock?** A swipe straight up that began on the timeline
   scrolled the page, and also took the clock from 0:48 back to 0:18. An errand from there replaces
   the rest of your recording.
3. **Should a click on another self wait for papers that are on their way to you?** On Monday, click
   Health, End, Ada, Photo, No. 1, End, Customs. Take over No. 1 at 0:12, and click No. 3. It's refused
   with "You can't pass Ada's papers from No. 1 to No. 3: No. 2 has them." No. 2 brings them at 0:19,
   and the same click works at 0:21.
4. **Should a lone self be able to become No. 1 again?** Click Health, End, Visa. Erase No. 1, and
   then No. 2. You're alone as No. 2 with nothing recorded, Remove and Start over are both disabled,
   and End brings you back as No. 2.

Two blemishes: Sunday's Show me drops from 60 frames a second to 11 if it's opened after Run. And a
link that's opened in a tab where Show me is up shows the new day's solution at once.
