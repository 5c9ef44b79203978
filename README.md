# Twins Night Handover

A one-thumb log for two parents who split the night with twins. It stays open on a tablet in the kitchen, follows sleep, feeds and each bottle's clocks, plans the feeds until morning, and briefs whoever wakes up next. There's no server and no account: everything stays in the browser.

    stet run --watch    # serves it at http://127.0.0.1:8080
    stet test           # the page tests need Chromium
    stet prove

It's written in Stet, whose pages are experimental. It has been tried only in Chromium.

## Using it

Enter four names and your bottle limits, or choose **Try it on an example night**, which saves nothing.

- **Tonight.** Say who has the first shift. Tap each twin as they sleep, wake and are changed. Make, chill, warm, split, feed from and pour away bottles on the shelf, between nights too. The large button on a twin's card starts the bottle to use first, and then finishes it. If a tap looks meant for the other twin, the page asks.
- **The plan.** Give a twin a routine in Settings, and their card says when they're due. A line at the top of Tonight and Handover says whether the bottles will last until morning. Tap it to go to the list of feeds, each with its bottle or the amount to make.
- **Handover.** Read each baby's night, each parent's longest chance to sleep and where the milk went. Leave a note, take over, or end the night. Earlier nights are here too.
- **Log.** Tap an entry to change its twin, time or amount, or to remove it. The latest tap also has an Undo for a few seconds. That's in the bar at the top of every screen, where a message covers no button and moves none.

The limits that it starts with are only examples. It isn't medical advice, and it knows only what's tapped and what the device's clock says.

## The rules it keeps

A bottle has four clocks: since it was made, its total time out of the fridge, since it was first warmed, and since its first sip. The proofs check those clocks, and the twins' totals, against separate definitions that read straight from the log.

What's proved holds for every log, going by the device's clock. These things are only tested, and all the rules below rely on them:

- **The screens.** Each button and form passes on what was chosen, at the current time, and each screen shows the answer that it's given.
- **The time.** The page reads the clock every 15 seconds. On waking and before a feed, it reads both the clock and the saved log. If it sees the clock go back, it marks every bottle as of unknown age.
- **Saving,** with trying again after a failure and its warnings, and using two tabs at once.
- **Telling entries apart.** No two entries or bottles get the same hidden id.
- **Corrections.** Which ones the Log accepts. Changing a time, removing an entry and Undo can set a bottle's clocks back, and are only tested unless a rule below says more.
- **Nights.** Finding where each one begins and ends, and keeping a corrected feed in its night, or out of every night if it began by day.

No proof covers a tap that crashes.

### A bottle past any limit is never suggested

Proved:
- The suggested bottle is usable: it's within every limit, has milk in it, isn't being drunk, wasn't started by the other twin, and isn't of unknown age.
- If there's a usable bottle, one is suggested, unless the clock is behind the log.
- It's the first to run out. If that one is kept for the other twin, it may be the first of those that aren't, but never an unwarmed bottle in place of a warmed one.
- A bottle is called past a limit exactly when it has reached one, by now or by the log's latest entry. The time that it has left is exact, if it stays where it is.
- A bottle that's handled while the clock is behind the log becomes of unknown age. No later step or correction clears that.

Only tested: that the bottles kept for the other twin are the ones planned for them, and just when another is suggested instead.

### No single change brings back a spoiled bottle without a yes

A spoiled bottle is one that's past a limit. Undo doesn't ask, and nor does a change that leaves the bottle empty. So a parent can still bring one back unasked: pour it away, correct its time or lengthen its limit, and then remove the pouring.

Proved:
- The check on a change lists exactly the bottles that it would bring back, and passes only after a yes to those, in the same tap. If it brings back none, it passes.
- Once it passes, no other spoiled bottle is suggested or planned, until the log or the limits change again.

Only tested: that each change goes through that check, and isn't saved if it fails.

### Chilling a bottle again never restarts its clock

Proved:
- The fridge pauses the time out of the fridge, and makes no difference to the other three clocks.
- Chilling, taking out, warming, starting, finishing and pouring away each add that one step to that one bottle. None sets a clock back, or brings back a spoiled bottle.
- Those steps are refused only when they make no sense, such as warming an empty bottle.
- Finishing a feed, reassigning it and correcting its amount leave all four clocks running as they were.

### Drunk, discarded and remaining equal the amount made

Proved:
- That holds for each bottle, after every step and correction, and for any total of bottles. A split bottle counts as made with its share.
- Finishing and pouring away move just the amount that they should, and a corrected feed has the amount that was given.
- Only pouring away discards milk, and it leaves none in the bottle.
- A night's "drunk" is the twins' totals, plus what was drunk from its bottles outside it.

Only tested: which bottles count toward a night. A saved log is checked each time that it's loaded, and refused if its amounts don't add up.

### A split makes no milk fresher, and makes or loses none

Proved:
- It moves just the amount given. It's refused exactly when a twin has started the bottle, or either bottle would hold under 10 ml.
- Both bottles keep the first one's four clocks, its place in or out of the fridge, and any unknown age.
- No other bottle changes, and nor does a twin's total or due time.
- Correcting a time from before the split never makes the two bottles disagree about it.
- A split isn't removed while either bottle has a later step.

Partly proved: removing a split puts its milk back, and keeps any unknown age. The proof assumes that just those two bottles have the split, and that no milk was drunk or poured away from the first. That's only tested.

Only tested: that correcting a split's time, or removing it, leaves the clocks and the other bottles as they were. Also that its time stays in order, which free number the new bottle gets, and the amount made that the Log and Make bottles show.

### Reassigning a feed updates both twins' totals together

Proved:
- A twin's total is exactly that twin's feeds that started in the night.
- A reassigned feed becomes the chosen twin's, even while it's under way. Its whole amount leaves one total and joins the other.
- No other night's totals change, and no bottle's milk does.

### The plan is safe, and leaves the fewest feeds without a bottle

Proved:
- A twin is due one interval after their latest feed that counts, or now if there's none. So reassigning a feed updates due times along with the totals.
- The plan has exactly the feeds that follow from that, in order, until morning. There's a plan whenever a twin has a routine, morning hasn't come and the clock isn't behind the log.
- A planned bottle holds the twin's usual amount, and will be usable for them at that minute if it stays where it is. No bottle is planned twice.
- No other way of sharing the bottles would leave fewer feeds without one.

Only tested: finding when morning is, the last feed that a card shows, and the summary's count and time. Also that, among equally good plans, earlier feeds come first, and then the bottles that run out soonest.

### Smaller rules

Proved:
- A parent's longest chance to sleep overlaps no time when they were busy, and no free stretch is longer. Finding those busy times is only tested.
- The shelf lists exactly the bottles with milk in them or a feed under way, and in a log that the page wrote, such a feed can be finished at any amount from 0 ml to what's in the bottle. That its card has a Finish button is only tested.
- A new bottle starts with the time and the amount that it's given.
- Making, handling or splitting a bottle, correcting an amount and removing an entry never leave two bottles on the shelf sharing a number, if none did before.
- A parent is told to change a label only while the shelf has that bottle under the new number, and it's truly called older or newer than the one with its old number. Noticing that a number has changed is only tested.
- Forgetting old nights never drops a bottle that's on the shelf, nor one of a split's bottles without the other.
- A button starts a feed only if the same tap found the bottle good, or got a yes. The example's script and the sheet that finishes a feed are left out of this proof.
- The code that ends a night runs only if the same tap found no feed under way, or got a yes. Finding those feeds is only tested.
- The code that erases the log runs only after a yes.

The proofs about a yes rely on Stet's experimental model of a page, and don't cover what the question says.

Everything else is only tested, including the twins' sleep figures, the wrong-twin questions and the layout. So is opening without a network, once the page has been loaded. That test uses a simulated network, so it doesn't show that the build that ships works offline on your host.

## The rules where the brief is silent

- **The fridge pauses one clock,** the time out of the fridge, and resets none.
- **Corrections change the record.** Limits apply to all bottles at once.
- **Bringing a bottle back takes a yes.** The page asks first if a change in the Log or Settings would leave a bottle that's now past a limit with milk in it and within every limit. That goes for one that's empty now, or of unknown age, too. One question names them all. No, or closing it, saves none of the change and keeps what was entered. If another such bottle runs out before the yes, the page asks again. Other changes ask nothing, and nor does Undo. So pouring a bottle away, lengthening a limit and then removing the pouring asks nothing, and the owner has decided that it stays so.
- **Only pouring away discards milk.** If an "All gone" feed is corrected to less, the bottle is back on the shelf with the rest, and its clocks have run on.
- **A bottle is on the shelf** while it has milk in it or a feed under way, by day or night. If a correction empties it during a feed, that feed finishes at 0 ml.
- **A bottle's number is used again** 12 hours after it leaves the shelf. If a correction then puts it back while another there has its number, the one that's put back gets a new number.
- **The page says which label to change.** It calls that bottle older or newer by when the two were made, and in a tie by which was logged first, and gives the time that it was made. If the other has left the shelf, it's neither. The message is on every screen until it's dismissed or the page is closed, but only while the shelf has that bottle under its new number, so Undo takes it away.
- **The bottle to use first** is the one that runs out soonest, unless that's planned for the other twin. Then it's the first to run out of the usable bottles that aren't, if there's one and that doesn't swap a warmed bottle for an unwarmed one. A bottle that has ever been warmed counts as warmed, even back in the fridge. What one twin has started isn't suggested for the other. The shelf can feed any bottle to either twin.
- **A feed from a bottle that's past a limit, or of unknown age, can be logged,** after a warning, so that the totals stay true.
- **A feed can be started and finished between nights,** from the shelf, with the usual warnings. Its bottle's clocks and milk are kept as they are by night. It's corrected in the Log like any feed, but counts in no night's totals for a twin, even if a night begins before it's finished, and raises no wrong-twin question. Its start can't be moved into a night, nor can a night be stretched or reopened over it. Sleep and diapers need a night.
- **A feed or a change counts as waking.** Both twins are awake when a night begins.
- **A chance to sleep** is time off duty and not helping, or on duty with both twins asleep, no feed under way and nothing logged. For this alone, a feed lasts until it's finished or its twin is next logged asleep, whichever comes first. Tapping Finish is an entry, so it breaks a chance to sleep. A handover wakes both parents.
- **Ending a night asks first if a feed is under way,** by either button, and names each twin and bottle. After a yes, the feed can be finished from the shelf, and counts in the night that it began in. No changes nothing.
- **A tap is questioned** only if it's odd for that twin and would suit the other: asleep or awake twice, fed or changed while asleep, a second bottle within 45 minutes, or the same diaper within 10. In judging whether a feed would suit the other twin, their feed from before the night counts as if it were in it, finished or not, if it began at most 90 minutes earlier. That only takes questions away.
- **A night's milk** is every bottle handled in it, as that bottle stands now, and for the current night those on the shelf too. If some of it was drunk in feeds that began outside the night, a line under the sum says how much.
- **Times are whole minutes, and amounts are milliliters.** A limit is passed from the minute that its clock reaches it.
- **If the device's clock is behind the log,** the page says so, and suggests no bottle and calls none good until that's put right or the clock catches up. The real time could be any amount later than the latest entry. A bottle that had reached a limit by that entry is shown as past it, even if it's the entry that's wrong. In the Log, one tap moves such an entry to now, and saving that asks about any bottle that it brings back.
- **If the device's clock goes back,** every bottle logged by then is of unknown age for good, and so is one that's handled while the clock is behind the log. Those aren't suggested or called good again, even if the clock is set right, since the page can't tell that from time passing. A parent can't vouch for one. Bottles made afterward are judged as usual. A slip into the minute before is waited out, and summer time doesn't count. A clock that's put back while the page is closed or dark, to no earlier than the page last saw, can't be noticed.
- **A tap that can't be saved stays on the page,** under a warning that says to keep the page open. The page tries again every 15 seconds and on waking, and the warning goes once it's saved. If another tab has saved meanwhile, that's never overwritten. This tab then saves nothing more, and says to reload and enter those taps again. A change in Settings is treated the same way.
- **The last 30 nights are kept,** along with any bottle that's still on the shelf. Bottles that were split from one making are kept until they can all be forgotten.

## The rules of a split

- **A bottle can be split** if it holds at least 20 ml and no twin has started it, between nights too, and even if it's past a limit. The amount starts at half, rounded down to a multiple of 10 ml, moves in tens, and leaves at least 10 ml in each bottle. It starts over if another tab changes what's in the bottle.
- **The new bottle** gets the number that a newly made one would, and in a tie counts as logged at the split. No other bottle changes, and nor does a twin's total or due time.
- **It's the same milk, so it has the same four clocks.** It's in the fridge, out or warmed as the first bottle is, and past a limit or of unknown age if that one is. Correcting the time of the making, or of a step before the split, corrects both. Later steps are each bottle's own.
- **The milk is counted once.** On the shelf and in a night's table, each bottle counts as made with its share. A night in which the milk was handled before the split counts both bottles, so its sum stays as it was. The Log and Make bottles go by the amount that was really made.
- **The Log has one entry for it.** Its time stays in order on both bottles, and its amount can't be corrected. While it stands, the making can't be removed.
- **It can be removed** while neither bottle has a later step. The milk goes back, and the new bottle goes. If that one was of unknown age, the first is from then on.

## The rules of the plan

- **A routine** is an interval from 1h to 6h and a usual amount from 10 to 360 ml. In Settings, each twin has both or neither, and starts with neither. Morning starts as 7:00 AM. With no routine, there's no plan.
- **Last fed** is a twin's latest feed, even from before this night, and even one of 0 ml. Here and below, a feed is ignored if it began more than 6h before this night did, or with no night running, 6h before now.
- **A twin with a routine is due** one interval after their latest feed began, even if it's under way. A feed that's finished with 0 ml doesn't count. With no feed, they're due now.
- **The plan** lists each such twin's feeds: the first when due, or now if overdue, and then one every interval. They go in time order, the left twin first in a tie, and stop short of the first morning after this night began, or with no night running, after now. Once a running night reaches that morning, no plan shows. It logs nothing.
- **A feed gets one bottle or none.** That bottle holds at least the twin's usual amount, and could be suggested for them at that minute if it's left as it is. As many feeds as possible get one. Among such plans, earlier feeds get one before later ones. Among those, each feed in turn gets the bottle that runs out soonest, and in a tie the one logged first.
- **The briefing** for a twin with a routine names their next feed's planned bottle, or says that it needs making. If that feed is beyond the plan, it gives only the due time.
- **While the clock is behind the log,** no plan or due time shows.
- **Morning is by the device's time zone.** When the clocks change, a time that comes twice is taken the first time, and one that's skipped moves forward. Intervals are real minutes. A browser that doesn't know its zone shows no plan.

## Known limits

The owner has decided that these stay as they are.

- Two changes can bring back a spoiled bottle with no question: correcting its time while it's poured away, and then removing the pouring.
- A clock that's put back while the page is dark can make a spoiled bottle look good, and the page doesn't warn of that.
- "Good for 20h" holds only while the bottle stays in the fridge. It may have just minutes of time out left, and is still offered and planned.
- Moving a chilled bottle's making earlier counts that time as out of the fridge, until its fridge entry is moved too.
- "End it at its last entry" goes by taps and feeds, and ignores a bottle's other entries.
- A night that's ended by mistake can't be reopened or joined to the next, once that has begun.
- After a forgotten Finish, a twin who has slept and woken shows as feeding since that bottle was started.
- Swapping the twins' names in Settings swaps their records, with no warning.
- A long note, or one with a link, may be cut short in the message beside Undo. Handover has all of it.
- A build from before splits can't read a log that has one. It starts empty, its first tap replaces the log, and the page can't bring that back.

## The code

site/src/rules/ has the rules and their claims, with no vars or views. Screens get every verdict on a bottle from advice.stet there, and ages.stet has the separate definition of the clocks. schedule.stet has the due times, and plan.stet the plan, whose bottles sharing.stet hands out. labels.stet says which label to change. site/src/state.stet holds the saved journal and the time, and notices the clock going back, site/src/saving.stet saves again after a failure, site/src/device.stet has the clock that tests can turn, site/src/words.stet has the shared wording, and site/src/views/ draws the screens.

It uses Stet's look, icons, tabs, dialogs, toasts and data table. The messages about a label and a failed save aren't toasts, since they may stay for hours and mustn't cover a button. Three parts were left:
- extra/data_table, for the Log, which is a list of large buttons under day headings and has no columns to sort.
- extra/undo, since there's one step to undo, and it has to be refused if another tab has logged something since.
- widgets/relative_time, which says "3 hours ago" where a parent needs "3h 44m ago".
