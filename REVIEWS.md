# Reviews

## 2027-01-09, at 0761d50 (after "Split a bottle in two")

I found two small bugs. Neither is in splitting, and I couldn't break a rule that's proved.

### What I tried

- The built page in Chromium, by touch, at phone and tablet sizes from 340 px wide, upright and on its side. Double taps on Split, on a past-limit feed and on Erase each counted as one.
- 30,000 random attempts at makings, splits, feeds, corrections, removals, and beginning and ending nights, running past the 30 that are kept. Nothing panicked, no two bottles with milk shared a number, and the milk always added up to what the Log says was made. No split changed an earlier entry, an ended night's sum or the amount that Make bottles opens at.
- Half a year of split bottles with no night begun, 2,880 in all. Each tap took about 0.1 s.
- A reload with the server stopped. The real service worker opened the page, with its bottles.
- Full storage, a clock put back in the dark, a forgotten night, and a split log in the build before.

### Bugs

Both begin with an empty log, with Ada and Ben as the twins and Maya and Sam as the parents.

**1. Between nights, a correction can leave a feed that can't be finished, and that twin can't be fed.**

- Input: with no night running, make two bottles of 120 ml. Feed Ada bottle 1, and finish at 110 ml with "Keep 10 ml". Feed her bottle 1 again. In the Log, correct "Ada drank 110 ml from bottle 1" to 120 ml, and save.
- Right answer: the second feed can still be finished, or the correction is refused. README.md says that a feed can be started and finished between nights, from the shelf.
- What it did: it saved the correction, and bottle 1 left the shelf with its feed under way. No screen has a Finish button. Bottle 2's Feed sheet has Ada grayed out as "is feeding already", even ten hours and a reload later. The next night opens with her "Feeding 10h 1m". Until then the only way out is to remove the start in the Log, and nothing says so.

**2. On a phone, Undo covers "Sam's up too", so a tap there deletes the entry before it.**

- Input: at 390 × 800 or 360 × 640, Maya begins a night. Tap Ada's Wet. Two seconds later, tap the middle of where "Sam's up too" is.
- Right answer: the Log has both entries. It's a one-thumb log, a twin's tap and a parent getting up often come together, and site/style.css says that toasts "cover no button that a thumb is about to press".
- What it did: for 8 seconds after any entry, the toast hides nearly all of that button, with Undo over its middle. The wet diaper was removed with no message, and Sam wasn't logged as up. Two taps on "Sam's up too" half a second apart also log nothing. At 768 × 1024 the button is clear.

### For the owner to decide

I saw each of these. They may be deliberate, but could hurt a user.

1. **Freeing space doesn't save a tap that failed to save.** With storage full, warm a chilled bottle. The page warns that taps may be lost, and says to free some space. Free it, tap nothing, and reload two hours later. The warning and the warming are both gone, and the page offers "Start bottle 1, 120 ml, good for 22h". Should it save again once there's room?
2. **Two corrections bring back a spoiled bottle with no question.** Warm a bottle, and pour it away 90 minutes later. In the Log, move the warming on by 1h, and then remove the pouring. It's offered as "good for 30m". You've accepted this for a longer limit. Does that go for a corrected time too?
3. **A clock that's put back in the dark makes a spoiled bottle good.** Leave a bottle out with the screen off for 2h 30m, and put the clock back 1h before waking it. It's offered as "good for 30m". README.md says that this can't be noticed, but the page never tells the parents.
4. **"End it at its last entry" ignores a bottle's entries, apart from feeds.** Begin a night at 9:00, log both twins asleep, and make a bottle five hours later. When that button ends the night, it runs from 9:00 to 9:00, with "Slept 0m" and "No bottles were logged". That keeps the next day's bottles out of a forgotten night, but it isn't what the button says, and README.md doesn't give the rule.
5. **The build before splits can't read a log that has one.** It says so and starts empty, and its first tap replaces the log. The old text is kept in storage, but the page has no way to bring it back. This matters after a rollback, or in a tab that hasn't been reloaded.
