# Reviews

## 2027-01-09, at 0761d50 (after "Split a bottle in two")

I found two small bugs. Neither is in splitting, and I couldn't break a rule that's proved.

### What I tried

- The built page in Chromium, by touch, at phone and tablet sizes from 340 px wide, upright and on its side. Double taps on Split, on a past-limit feed and on Erase each counted as one.
- 30,000 random attempts at makings, splits, feeds, corrections, removals, and beginning and ending nights, running past the 30 that are kept. Nothing panicked, no two bottles with milk shared a number, and the milk always added up to what the Log says was made. No split changed an earlier entry, an ended night's sum or the amount that Make bottles opens at.
- Half a year of split bottles with no night begun, 2,880 in all. Each tap took about 0.1 s.
- A reload with the server stopped. The real service worker opened the page, with its bottles.
- Full storage, a clock put back in the dark, a forgotten night, and a split log in the build before.

### Bugs

Both begin with an empty log, with Ada and Ben as the twins and Maya and Sam as the parents.

**1. Between nights, a correction can leave a feed that can't be finished, and that twin can't be fed.**

- Input: with no night running, make two bottles of 120 ml. Feed Ada bottle 1, and finish at 110 ml with "Keep 10 ml". Feed her bottle 1 again. In the Log, correct "Ada drank 110 ml from bottle 1" to 120 ml, and save.
- Right answer: the second feed can still be finished, or the correction is refused. README.md says that a feed can be started and finished between nights, from the shelf.
- What it did: it saved the correction, and bottle 1 left the shelf with its feed under way. No screen has a Finish button. Bottle 2's Feed sheet has Ada grayed out as "is feeding already", even ten hours and a reload later. The next night opens with her "Feeding 10h 1m". Until then the only way out is to remove the start in the Log, and nothing says so.

**2. On a phone, Undo covers "Sam's up too", so a tap there deletes the entry before it.**

- Input: at 390 × 800 or 360 × 640, Maya begins a night. Tap Ada's Wet. Two seconds later, tap the middle of where "Sam's up too" is.
- Right answer: the Log has both entries. It's a one-thumb log, a twin's tap and a parent getting up often come together, and site/style.css says that toasts "cover no button that a thumb is about to press".
- What it did: for 8 seconds after any entry, the toast hides nearly all of that button, with Undo over its middle. The wet diaper was removed with no message, and Sam wasn't logged as up. Two taps on "Sam's up too" half a second apart also log nothing. At 768 × 1024 the button is clear.

### For the owner to decide

I saw each of these. They may be deliberate, but could hurt a user.

1. **Freeing space doesn't save a tap that failed to save.** With storage full, warm a chilled bottle. The page warns that taps may be lost, and says to free some space. Free it, tap nothing, and reload two hours later. The warning and the warming are both gone, and the page offers "Start bottle 1, 120 ml, good for 22h". Should it save again once there's room?
2. **Two corrections bring back a spoiled bottle with no question.** Warm a bottle, and pour it away 90 minutes later. In the Log, move the warming on by 1h, and then remove the pouring. It's offered as "good for 30m". You've accepted this for a longer limit. Does that go for a corrected time too?
3. **A clock that's put back in the dark makes a spoiled bottle good.** Leave a bottle out with the screen off for 2h 30m, and put the clock back 1h before waking it. It's offered as "good for 30m". README.md says that this can't be noticed, but the page never tells the parents.
4. **"End it at its last entry" ignores a bottle's entries, apart from feeds.** Begin a night at 9:00, log both twins asleep, and make a bottle five hours later. When that button ends the night, it runs from 9:00 to 9:00, with "Slept 0m" and "No bottles were logged". That keeps the next day's bottles out of a forgotten night, but it isn't what the button says, and README.md doesn't give the rule.
5. **The build before splits can't read a log that has one.** It says so and starts empty, and its first tap replaces the log. The old text is kept in storage, but the page has no way to bring it back. This matters after a rollback, or in a tab that hasn't been reloaded.

## 2027-01-09, at 15cfd95 (a second look at the same code)

I looked where the review above didn't, and found two more bugs and a cosmetic one. None breaks a rule that's proved. I didn't try that review's findings again.

### What I tried

All of it was on the built page in Chromium, by touch.

- 250 random nights, each compared with a separate model that I wrote from README.md. They agreed on each twin's sleep, wakings, wet diapers and total, each parent's longest chance, the plan's bottles with their tie-breaks, and the large buttons.
- Killing the browser just after a tap, and just after Erase. The tap was kept, and the erased log stayed erased. A saved log that's cut short gets its warning.
- Limits typed as "1,5", "1.5", "1:30", "2h", "1e1" and "٢", in English, German and French. None was saved as some other number.
- A night that was left running for a month, with 7,000 entries. Each tap took under half a second.
- The night that the clocks go back in autumn, double taps that open or close a sheet, Undo in a hidden tab, and a note with markup in it.
- Feeds that begin just before a night, bottle numbers that are used again, and changing the names.

### Bugs

Each begins with an empty log and the starting limits, with Ada and Ben as the twins and Maya and Sam as the parents.

**1. The page can tell a parent to put a good bottle's number on a spoiled bottle, and then suggest that number.**

- Input: make a bottle straight into the fridge, and pour it away. 25 hours later, do the same with another, which is also bottle 1. The Log now has "Bottle 1 was poured away" twice. Remove the older of those, and then the newer, as a parent might who picked the wrong line first. Begin a night.
- Right answer: the bottle that the message names is the one whose number changed. README.md says that the older one gets the new number, "and the page says so".
- What it did: it said "The older bottle 1 is now bottle 2. Change its label." But the older one is still bottle 1, "Past its limit", and the newer one became bottle 2. Both twins are offered "Start bottle 2, good for 23h 55m". A parent who does as told writes 2 on the spoiled milk. It's rare, since it takes two corrections.
- The same message also outlasts Undo. Pour bottle 1 away, make a new bottle 1 after 13 hours, remove the pouring, say yes, and tap Undo. There's no bottle 2, and the page still says to change the label.

**2. The wrong-twin question says that a twin is "awake and waiting" while they're feeding, if that feed began before the night.**

- Input: with no night running, make three bottles, and feed Ben bottle 1. Two minutes later, Maya begins the night, and Ada starts bottle 2. Ten minutes on, she finishes it and starts bottle 3.
- Right answer: no question. README.md says that a tap is questioned only if it "would suit the other" twin. With the night begun before Ben's feed, the same taps raise none.
- What it did: under Ben's card, which says "Feeding 12m", it asked "Was that Ben? Ada was fed twice within 10m, at 9:12 PM, and Ben was awake and waiting." The highlighted Yes leaves Ben drinking two bottles at once. It also asks if Ben finished just before the night, while his card says "Fed 20m ago".

**3. A note with a link in it pushes Undo off a phone's screen.** This one is cosmetic.

- Input: at 390 × 800, leave the note "See https://www.example.org/baby/feeding/bottles/formula".
- Right answer: the toast wraps, as the note does on Handover. README.md says that the latest tap has an Undo.
- What it did: the link ran out of the toast, and Undo and × were beyond the right edge. The note can still be removed in the Log.

### For the owner to decide

I saw each of these. They may be deliberate, but could hurt a user.

1. **"Good for 20h" can mean two minutes.** Give Ada a routine of 3h and 120 ml. At 1:00 AM, leave a bottle out for 1h 58m, and then chill it. At 5:00 AM the page says "Enough bottles until 7:00 AM." and "Start bottle 1, 120 ml, good for 20h". Two minutes after it's warmed, it's past its limit, and there's no bottle. README.md says "if it stays where it is", but no bottle is drunk in the fridge. Should the large button and the plan allow for its time out?
2. **Swapping the twins' sides in Settings swaps their records, with no warning.** Ada drinks 100 ml and 20 are kept. Type Ben as "Twin on the left" and Ada on the right, as parents might to match the cribs. Now Ben has drunk 100 ml, Ada is fed "not yet", and Ben is offered what Ada left. Swapping back puts it right.
3. **A night that's ended by mistake can't be mended once the next is begun.** "End the night" is beside "Sam takes over", and asks nothing unless a feed is under way. If Sam then answers "Who has the first shift?" and lets Undo go, neither entry can be removed. The night stays in two parts, and twins who were asleep show as "Awake 0m".
4. **A forgotten Finish makes a twin who has just woken look as if she never slept.** Ada starts a bottle at 9:00 PM, is tapped asleep at 9:15, and awake at 12:15. Her card says "Feeding 3h 15m", and the briefing "Feeding since 9:00 PM".
5. **Saying that a chilled bottle was made earlier counts that time as out of the fridge.** Make one "Straight in the fridge", and move its making back 2h in the Log. It's "Past its limit" until its fridge entry is moved too, and the sheet doesn't say so. That errs on the safe side, but wastes good milk.
