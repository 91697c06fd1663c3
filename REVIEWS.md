# Reviews

## 2027-01-08, of 702b611

One bug was found, in loading a damaged save. None was found in the station's rules or in Remove.

### What was tried

- The built page in Chromium, by mouse, keys and touch: Remove with Undo, Redo, a reload, a double
  click and a handover; two tabs; going Back to a tab after another had played; odd names and
  numbers in the editor; damaged saves; and 21 links to remixes of Sunday, with eight selves on one.
- A full storage with two tabs, in the simulated browser.
- 400 random games of 70 moves, on the week's days and on days with short turns and odd hours. Every
  removal left the same minute as Erase, and one Undo took it back. No errand was flagged as it was
  recorded, every win counted and came through a link, and the saved Undo steps read back.

### Bug: one spoiled day can take all of My days with it

- **Input.** Make two days, First and Second, and win each with Ada, Photo, Ada. In the browser's
  local storage, under `my_days`, change First's first `"takes":4` to `"takes":0`. Load the page.
- **Right answer.** My days lists Second, with its par and three stars. README.md says of your own
  days, "One that's spoiled is dropped". That's what happens with `"takes":21` or `"arrives":-1`.
- **What it did.** It shows "My days 0 of 20" and "You have no days yet", with no warning. Saving a
  new day then replaces the save. The old text is left under `my_days.unread`, and the page offers
  no way back to it. Changing First's `"best":1` to `"best":0`, or one `"wait"` to `"wiat"`, also
  empties the list.

No way was found to spoil a day by playing this build. But see the first question below.

### For the owner to decide

Each of these was seen, and is either documented or outside what README.md promises.

1. **Is a rollback to before Remove ruled out?** On one of two days, click Health, End, Ada, No. 1,
   and then take over No. 1 and remove it. The build from before Remove (b2711da) then shows no days
   at all. A tab that was merely left open on that build did no harm to the week's save.
2. **Should removing a last self that has recorded nothing show in another tab?** Click Ada and End,
   open a second tab, and click Remove No. 2 in the first. The second still has No. 2's lane. The
   ticket says that a removal "shows in another tab, like any other step", and README.md excepts it.
3. **Should Save ask before it drops wins?** Open a link, change Exit's "Join by" from 1:00 to 0:59,
   save, and change it back. Par and Show me are gone until the link is opened again.
4. **Should a rename undo another tab's edit?** Type a new title in one tab's editor. In another,
   make Photo take 2 s, and win. Save the title: Photo takes 4 s again, and par and the stars are
   gone. README.md says both "the later Save stands" and "Changing the title or a name loses nothing".
5. **Should a tab that once had no room save again?** Click Ada while the storage is full, make room,
   and play Tuesday in a second tab. The first tab's next errand still isn't saved, and nor is Ada.
   It does say "Your changes couldn't be saved on this device."

Two blemishes: at a window that takes 1 s, a self is never drawn at the counter. And "Change who's
in the tour group?" stays open after another tab has deleted the day.

### What's called proved

Each of these slips, made in a scratch copy, left all 163 claims proved. README.md now calls both
jobs only tested.

- `Progress.has_other_tapes` never notices that other recordings have been saved for a day.
- `Design.plays_like` ignores the windows, so a change of hours counts as a new name.

README.md also left another tab's change out of the things that can change a recording.
