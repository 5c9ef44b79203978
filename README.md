# Twins Night Handover

This is a one-thumb log for two parents who split the night with twins. It stays open on a tablet in the kitchen, follows sleep, feeds and each bottle's clocks, plans the feeds until morning, and briefs whoever wakes up next. There's no server and no account, and everything stays in the browser.

It isn't medical advice. The bottle limits that it starts with are only examples, and it knows only what's tapped and what the device's clock says.

## Log a night

Run this, and open http://127.0.0.1:8080. The page is written in Stet, whose pages are experimental, and has been tried only in Chromium.

    stet run --watch

1. Enter Ada and Ben as the twins and Maya and Sam as the parents, and tap **Start our log**.
2. Under "Who has the first shift?", tap **Maya**.
3. Tap **Make bottles**, then **+** beside "How many", and then **Straight in the fridge**. The shelf now has two bottles of 120 ml.
4. On Ada's card, tap **Start bottle 1** and then **Finish bottle 1**. Tap **−** twice to say that she drank 110 ml, and tap **Pour away 10 ml**.
5. Tap **Wet** on Ben's card, and then **Asleep** on both cards.
6. Open **Handover**, which is headed "For Sam: the night so far". Ada drank 110 ml, Ben had 1 wet diaper, and the milk reads "110 drunk + 10 discarded + 120 left = 240 made".
7. Tap **Sam takes over**, and Tonight says "Sam is on duty". In the morning, tap **End the night** on Handover.

Handover also gives each parent's longest chance to sleep, takes a note and goes back to earlier nights. The latest tap has an **Undo** for a few seconds. After that, tap its entry in the **Log** to change its twin, time or amount, or to remove it. Give a twin a routine in **Settings**, and the page plans their feeds. To see a night in full swing, tap **Try it on an example night**, which saves nothing.

## What is proved, and what is only tested

These are proved for every log, going by the device's clock:

- A bottle that's past a limit is never suggested or planned, and the time that a bottle has left is exact, if it stays where it is.
- Chilling, warming, feeding from or splitting a bottle never sets any of its clocks back.
- The milk that's drunk, discarded and remaining always equals the amount made.
- Reassigning a feed moves its whole amount from one twin's total to the other's.
- The plan has just the feeds that are due, and leaves as few as possible without a bottle.

[The next section](#the-rules-that-must-always-hold) says how far each proof goes. Everything else is only tested, and the proofs rely on some of it:

- The screens pass on what was chosen, at the current time, and show the answers that they're given.
- The page reads the clock every 15 seconds, and both the clock and the saved log on waking and before a feed. It notices the clock going back.
- Changes are saved, even after a failure or from two tabs, and no two entries or bottles get the same hidden id.
- The Log accepts the right corrections. Changing a time, removing an entry and Undo can each set a bottle's clocks back.
- The page finds where each night begins and ends, and a corrected feed stays in its night, or out of every night.

The twins' sleep figures, the wrong-twin questions and the layout are only tested too. So is opening without a network once the page has been loaded, and that test simulates the network, so try it on your own host. No proof covers a tap that crashes.

## The rules that must always hold

Each of these is proved, except where it says otherwise. The proofs about a yes rely on Stet's experimental model of a page, and don't cover what the question says.

**A bottle past any limit is never suggested.** A bottle has four clocks: since it was made, its total time out of the fridge, since it was first warmed, and since its first sip. It's past a limit exactly when one of them has reached its limit, by now or by the log's latest entry. It's *usable* for a twin if it's within every limit, has milk in it, isn't being drunk, wasn't started by the other twin and isn't of unknown age. A bottle that's handled while the clock is behind the log becomes of unknown age, and no later step or correction clears that.

**The usable bottle that runs out soonest is the one suggested,** unless the clock is behind the log. If it's planned for the other twin, the soonest of those that aren't takes its place, unless there's none or that would swap a warmed bottle for one that has never been warmed. Which bottles are kept for the other twin, and just when another is suggested instead, are only tested.

**No single change brings back a spoiled bottle without a yes.** The page asks first if a change in the Log or Settings would leave a bottle that's now past a limit with milk in it and within every limit, even one that's now empty or of unknown age. It names exactly those bottles in one question, and asks again if another runs out before the yes. Other changes ask nothing, and nor does Undo. A no, or closing the question, saves none of the change and keeps what was entered. What's proved is that the check finds exactly those bottles, and passes only if there are none or the same tap got a yes to them. The rest is only tested, including that each change goes through the check.

**Chilling a bottle again never restarts its clock.** The fridge pauses the time out of the fridge, and makes no difference to the other three clocks. Chilling, taking out, warming, starting, finishing and pouring away each add that one step to that one bottle, and set no clock back. They're refused only when they make no sense, such as warming an empty bottle. Finishing a feed, reassigning it and correcting its amount leave all four clocks running as they were.

**Drunk, discarded and remaining equal the amount made,** for each bottle and any total of bottles. A new bottle starts with the time and the amount that it's given, and finishing or correcting a feed records just the amount given. Only pouring away discards milk, and it leaves none. A night's "drunk" is the twins' totals, plus what was drunk from its bottles outside it, though which bottles count is only tested. A saved log is checked on each load, and refused if its amounts don't add up.

**Reassigning a feed updates both twins' totals together.** A twin's total is exactly that twin's feeds that started in the night. A feed can be reassigned even while it's under way. No other night's totals change, and no bottle's milk does.

**A split makes no milk fresher, and makes or loses none.** It moves just the amount given, and is refused exactly when a twin has started the bottle or either bottle would hold under 10 ml. Both bottles keep the first one's four clocks, its place in or out of the fridge, and any unknown age. No other bottle changes, and nor does a twin's total or due time. Correcting an earlier time never makes the two disagree about it, and the split isn't removed while either has a later step. Removing it takes the new bottle away and puts its milk back, with any unknown age. That last proof assumes that just those two bottles have the split, and that none of the first one's milk was drunk or poured away, which is only tested.

**The plan is safe, and leaves the fewest feeds without a bottle.** A twin is due one interval after their latest feed that counts began, or now if there's none. The plan lists their first feed when it's due, or now if that's overdue, and then one every interval until morning. A planned bottle holds at least the twin's usual amount, and will be usable for them at that minute if it stays where it is. No bottle is planned twice. Finding when morning is, and choosing among equally good plans, are only tested.

**The shelf has exactly the bottles with milk in them or a feed under way.** In a log that the page wrote, such a feed can be finished at any amount from 0 ml to what's in the bottle. Forgetting old nights never drops a bottle that's on the shelf, nor one of a split's bottles without the other.

**Two bottles on the shelf never come to share a number** by making, handling or splitting one, correcting an amount or removing an entry. A parent is told to change a label only while the shelf has that bottle under its new number, and it's truly called older or newer than the one with its old number. Noticing that a number has changed is only tested.

**A parent's longest chance to sleep** overlaps no time when they were busy, and no free stretch is longer. Finding those busy times is only tested.

**Three more things take a yes.** They're erasing the log, starting a feed from a bottle that isn't known to be good, and ending a night during a feed. Finding those feeds is only tested, and the proof about starting a feed leaves out the example's script and the sheet that finishes a feed.

## The other rules

### Bottles

- Times are whole minutes, and amounts are milliliters. A changed limit applies to all bottles at once.
- The large button on a twin's card starts the suggested bottle. The shelf can feed any bottle to either twin, so that the totals stay true.
- If an "All gone" feed is corrected to less, its bottle is back on the shelf with the rest, and its clocks have run on. If a correction empties a bottle during a feed, that feed finishes at 0 ml.
- A bottle's number is used again 12 hours after it leaves the shelf. If a correction puts it back while another there has its number, it gets a new one.
- The page then says which label to change, and when that bottle was made. Older or newer goes by when the two were made, and then by which was logged first, and it's neither once the other has left the shelf. The message is on every screen until it's dismissed, its correction is undone or the page is closed.

### Splitting a bottle

- A bottle can be split between nights, and even if it's past a limit. The amount starts at half, rounded down to a multiple of 10 ml, and moves in tens. It starts over if another tab changes what's in the bottle.
- The new bottle gets the number that a newly made one would, and in a tie counts as logged at the split. Correcting the time of the making, or of a step before the split, corrects both bottles, and later steps are each one's own.
- On the shelf and in a night's table, each bottle counts as made with its share. A night in which the milk was handled before the split counts both, so its sum doesn't change. The Log and Make bottles go by the amount that was really made.
- The Log has one entry for a split. Its time stays in order on both bottles, and its amount can't be corrected. Moving or removing it changes no clock and no other bottle. While it stands, the making can't be removed.

### Nights

- Sleep and diapers need a night. Both twins are awake when one begins, and a feed or a change counts as waking.
- Bottles can be made, handled and fed from between nights. Such a feed is corrected like any other, but counts in no twin's total and raises no wrong-twin question, even if a night begins before it's finished. Its start can't be moved into a night, nor can a night be stretched or reopened over it.
- Either button that ends a night during a feed names each twin and bottle, and a no changes nothing. After a yes, the feed can be finished from the shelf, and counts in the night that it began in.
- A tap is questioned only if it's odd for that twin and would suit the other: asleep or awake twice, fed or changed while asleep, a second bottle within 45 minutes, or the same diaper within 10. In judging a feed, the other twin's feed from before the night counts, finished or not, if it began at most 90 minutes earlier. That only takes questions away.
- A chance to sleep is time off duty and not helping, or on duty with both twins asleep, no feed under way and nothing logged. For this alone, a feed ends once its twin is logged asleep. Tapping Finish breaks a chance, like any entry, and a handover wakes both parents.
- A night's milk is every bottle handled in it, as that bottle stands now, and for the current night those on the shelf too. A line under the sum says how much, if any, was drunk in feeds that began outside the night.
- The last 30 nights are kept.

### Planning the feeds

- A routine is an interval from 1h to 6h and a usual amount from 10 to 360 ml. Each twin has both or neither, and starts with neither. Morning starts as 7:00 AM.
- "Last fed" is a twin's latest feed, even one from before this night or of 0 ml. For a due time, a feed that's under way counts, and one that was finished with 0 ml doesn't. Both ignore a feed that began more than 6h before this night did, or with no night running, 6h before now.
- The plan stops short of the first morning after this night began, or with no night running, after now. There's no plan without a routine, or once a running night reaches that morning. It logs nothing.
- Feeds go in time order, with the left twin first in a tie. Among equally good plans, earlier feeds get a bottle before later ones. Each then gets the one that runs out soonest, and in a tie the one logged first.
- A twin's card says when they're due. A line at the top of Tonight and Handover says whether the bottles will last, and a tap on it goes to the list of feeds. The briefing names a twin's next planned bottle or says that it needs making, and gives only the due time for a feed beyond the plan.
- Morning is by the device's time zone, and a browser that doesn't know its zone shows no plan. When the clocks change, a time that comes twice is taken the first time, and one that's skipped moves forward. Intervals are real minutes.

### The clock, saving and messages

- If the device's clock is behind the log, the page says so. Until that's put right or the clock catches up, it suggests no bottle, calls none good, and shows no plan or due time. A bottle that had reached a limit by the latest entry shows as past it, even if it's the entry that's wrong. In the Log, one tap moves such an entry to now.
- If the clock goes back, every bottle logged by then is of unknown age for good, even once the clock is set right, and a parent can't vouch for one. Bottles made afterward are judged as usual. A slip into the minute before is waited out, and summer time doesn't count.
- A tap or a setting that can't be saved stays on the page, under a warning to keep the page open. The page tries again every 15 seconds and on waking, and the warning goes once it's saved. If another tab has saved meanwhile, that's never overwritten. This tab then saves nothing more there, and says to reload and enter the change again.
- Undo and other brief messages are in the bar at the top of every screen, where they cover no button and move none.

## Known limits

- Several changes can bring back a spoiled bottle with no question: pouring it away, correcting its time or lengthening its limit, and then removing the pouring.
- A clock that's put back while the page is closed or dark, to no earlier than the page last saw, can't be noticed. It can make a spoiled bottle look good, with no warning.
- "Good for 20h" holds only while the bottle stays in the fridge. It may have just minutes of time out left, and is still offered and planned.
- Moving a chilled bottle's making earlier counts that time as out of the fridge, until its fridge entry is moved too.
- "End it at its last entry" goes by taps and feeds, and ignores a bottle's other entries.
- A night that's ended by mistake can't be reopened or joined to the next, once that has begun.
- After a forgotten Finish, a twin who has slept and woken shows as feeding since that bottle was started.
- Swapping the twins' names in Settings swaps their records, with no warning.
- A long note, or one with a link, may be cut short in the message beside Undo. Handover has all of it.
- A log from an earlier build may have an empty bottle with a feed under way, and a newer one of the same number. Both show until that feed is finished.
- A build from before splits can't read a log that has one. It starts empty, its first tap replaces the log, and the page can't bring that back.

## The code

`stet prove` proves the claims, and `stet test` runs the tests, which need Chromium. The code is in site/src.

- **rules/** has the rules and their claims, with no vars or views, and rules/proofs/ has the longer proofs. journal.stet is the log, and corrections.stet puts it right. Screens get every verdict on a bottle from advice.stet, whose claims go by the separate definition of the clocks in ages.stet. schedule.stet has the due times, and plan.stet the plan, whose bottles sharing.stet hands out.
- **state.stet** has what the screens read, and **state/** has what changes it. Screens go through changes.stet, which asks by consent.stet, offers undo.stet's Undo and adds to label_messages.stet. store.stet keeps the log and the settings, and saving.stet saves again after a failure. timekeeper.stet keeps the time, and example_night.stet opens the example.
- **views/** draws the screens, with the shared wording in words.stet. app.stet has the frame, and the claims about what a tap may do. device.stet has the clock that tests can turn.
- **The tests** are beside the code, or named for a topic, as layout.tests is. They share helpers.tests and rules/helpers.tests.

It uses Stet's look, icons, tabs, dialogs, toasts and data table. The messages about a label and a failed save aren't toasts, since they may stay for hours and mustn't cover a button. It does without three parts:

- The Log isn't an extra/data_table, since it's a list of large buttons under day headings, with no columns to sort.
- Undo isn't extra/undo, since there's one step to undo, and it has to be refused if another tab has logged something since.
- Times aren't widgets/relative_time, which says "3 hours ago" where a parent needs "3h 44m ago".
