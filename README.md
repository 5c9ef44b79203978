# Twins Night Handover

A one-thumb log for two parents who split the night with twins. It stays open on a tablet in the kitchen, follows sleep, feeds and each bottle's clocks, plans the feeds until morning, and briefs whoever wakes up next. There's no server and no account: everything stays in the browser.

    stet run --watch    # serves it at http://127.0.0.1:8080
    stet test           # the page tests need Chromium
    stet prove

It's written in Stet, whose pages are experimental. It has been tried only in Chromium.

## Using it

Enter four names and your bottle limits, or choose **Try it on an example night**, which saves nothing.

- **Tonight.** Say who has the first shift. Tap each twin as they sleep, wake and are changed. Make, chill, warm, split, feed from and pour away bottles on the shelf, between nights too. The large button on a twin's card starts the bottle to use first, and then finishes it. If a tap looks meant for the other twin, the page asks.
- **The plan.** Give a twin a routine in Settings, and their card says when they're due. A line at the top of Tonight and Handover says whether the bottles will last until morning. Tap it to go to the list of feeds, each with its bottle or the amount to make.
- **Handover.** Read each baby's night, each parent's longest chance to sleep and where the milk went. Leave a note, take over, or end the night. Earlier nights are here too.
- **Log.** Tap an entry to change its twin, time or amount, or to remove it. The latest tap also has an Undo for a few seconds.

The limits that it starts with are only examples. It isn't medical advice, and it knows only what's tapped and what the device's clock says.

## The rules it keeps

A bottle has four clocks: since it was made, its total time out of the fridge, since it was first warmed, and since its first sip.

The claims judge those clocks by a separate definition, in site/src/rules/ages.stet, which reads them straight from a bottle's logged steps and counts the fridge a minute at a time. The twins' totals have a separate definition too.

| Rule | Proved | Only tested |
|-|-|-|
| A bottle past any limit is never suggested. | The suggested bottle has reached no limit by the device's time, or by the time of any entry in the log. It has milk in it, isn't being drunk, wasn't started by the other twin, and isn't marked as of unknown age. A bottle gets that mark if a step of it is stamped later than it was tapped, and neither a later step nor a correction in the Log clears it. One is suggested whenever there's such a bottle and the clock isn't behind the log. No other such bottle runs out sooner, unless the first to run out is kept for the other twin. Then it's that one or the first of those that aren't kept, and never an unwarmed bottle in place of a warmed one. A bottle is called past a limit exactly when it has reached one by the later of those times, and the time that it's said to have left is exact, if it stays where it is. | That the limits typed in the form are the ones passed in. That the page reads the clock and the saved log again when it wakes and before a feed, and the clock within 15 seconds otherwise. That it notices the clock going back, and marks every bottle then. That the bottles kept for the other twin are the ones planned for them, and just when one gives way. That each screen shows the answer that it's given. |
| Undo aside, no change brings back a bottle that's past a limit without a yes. | The check on a change passes exactly when each bottle that it brings back has been agreed to, and otherwise lists just the bottles that it brings back. Once it passes, no other bottle that was past a limit is suggested or planned from that log and those limits, then or later. A bottle counts as agreed to only if the same tap got a yes to the question about it. | That each save puts the log and the limits, as they were and as they'd be, through that check, and saves nothing if it fails. That the question's words name its bottles. |
| Chilling a bottle again never restarts its clock. | Chilling, taking out, warming, starting, finishing and pouring away each add just that step to just that bottle, and are refused only when they make no sense. None sets a clock back, or brings back a bottle that's past a limit. The fridge pauses one clock and makes no difference to the other three. Finishing a feed, reassigning it and correcting its amount leave all four running as they were. | That each button logs its own step, at the current time. Changing a step's time, removing one and Undo, which may set a clock back. |
| Drunk, discarded and remaining equal the amount made. | It holds for every bottle, where one that's been split counts as made with its share, after every step and correction, and for the totals of any list of bottles. Finishing and pouring away move just the amount that they should, and a corrected feed has the amount that was given. No step or correction discards milk from a bottle that wasn't poured away, or leaves any in one that was. | Which bottles count toward a night. Which corrections are accepted. |
| A split makes no milk fresher, and makes or loses none. | It's refused exactly when a twin has started the bottle or either would hold under 10 ml. It moves just the amount given. Both bottles have the first one's making and steps, all four clocks run on as they would have, both are in the fridge exactly if it was, and both are of unknown age if it was. The amounts made and remaining add up as before. No other bottle changes, and nor does a twin's total or due time. Correcting a time never makes the two disagree about what came before the split. A split isn't removed while either has a later step. Removing it puts its amount back and keeps the mark of unknown age, provided that just those two bottles have that step and the first has lost no milk otherwise. | That proviso. Which bottles have the button, the sheet's amounts, and which free number the new bottle gets. That the split's time stays in order, and the making can't be removed. What the Log and Make bottles show. Each bottle's milk, and its clocks but for the first sip's, are compared with following the Log a minute at a time, on drawn splits and corrections. |
| A night's "drunk" is the twins' totals plus what was drunk outside it. | Those three figures add up to it exactly, for any log and any night. | That Handover shows them, with the line only if some was drunk outside. |
| Reassigning a feed updates both twins' totals together. | The feed becomes the chosen twin's, even while it's under way. Its whole amount leaves one twin's total and joins the other's, no other night's totals change, and no bottle's milk does. A twin's total is exactly that twin's feeds that started in the night. | That the buttons pass the feed and the twin that were chosen, and show those totals. That no two entries share an id. Finding where nights begin and end, and that corrections keep a feed in its night, or a day feed out of every night. |
| No bottle is planned twice, or for a minute when it would be past a limit, or for a twin whose sibling has started it. | All three, if each bottle stays where it is. A planned bottle also holds the twin's usual amount, isn't being drunk, and isn't marked as of unknown age. | That the table and the briefing show the plan's bottles. |
| No other way of sharing the bottles would leave fewer feeds without one. | That, for any log and any routines. | That earlier feeds come first, and then the bottles that run out soonest. Those are compared with trying every way, on small drawn logs. The summary's count and time. |
| Due times and the plan follow the log, so reassigning a feed updates them with the totals. | A twin is due exactly one interval after the latest feed that counts, or now if there's none. The plan has exactly the feeds that follow from that, in order, up to the morning that it's given. There's one exactly when a twin has a routine, that morning hasn't come and the clock isn't behind the log. | Finding when the night began, the morning and the last feed that a card shows. That the routines typed are the ones passed in. That the screens change together. |
| A parent's longest chance to sleep is the longest. | Given the times when a parent was busy, the answer overlaps none of them, and no free stretch is longer. | Finding those times. |

These are proved too:
- A new bottle starts with the time and the amount that it's given, and with a number that no bottle with milk in it has.
- Making, handling or splitting a bottle, correcting an amount and removing an entry never leave two bottles that have milk in them with one number.
- Forgetting old nights never drops a bottle with milk in it, nor one of a split's bottles without the other.
- A button starts a feed only if the same tap found that bottle to be good, or got a yes. That leaves out the example's script and the sheet that finishes a feed, which log their steps directly.
- A night ends only if the same tap found no feed under way, or got a yes. Finding those feeds is only tested.
- The Erase button's code runs only after a yes.

The last three, and the yes that brings a bottle back, rely on Stet's experimental model of a page. No proof covers a call that panics, or what a view draws.

Saved amounts are checked each time that they're loaded, and a log in which they don't add up is refused. Everything else is only tested: the sleep figures, the wrong-twin questions, saving, and two tabs at once.

The page opens without a network once it has been loaded. A test makes a bottle, takes the test browser offline, and finds that bottle after a reload and in a new tab. It fails if `offline` is taken out of `config` in site/src/app.stet. But that network is simulated, and the test doesn't open the build that ships. So it doesn't show that a real service worker is installed and keeps every file, or that a host allows one.

## The rules where the brief is silent

- **The fridge pauses one clock,** the time out of the fridge, and resets none.
- **Corrections change the record.** Limits apply to all bottles at once.
- **Bringing a bottle back takes a yes.** The page asks first if a change in the Log or Settings would leave a bottle that's now past a limit with milk in it and within every limit. That goes for one that's empty now, or of unknown age, too. One question names them all. No, or closing it, saves none of the change and keeps what was entered. If another such bottle runs out before the yes, the page asks again. Other changes ask nothing, and nor does Undo. So pouring a bottle away, lengthening a limit and then removing the pouring asks nothing, and the owner has decided that it stays so.
- **Only pouring away discards milk.** If an "All gone" feed is corrected to less, the bottle is back on the shelf with the rest, and its clocks have run on.
- **A bottle's number is used again** 12 hours after it's emptied. If a correction then refills the older bottle, that one gets a new number, and the page says so.
- **The bottle to use first** is the one that runs out soonest, unless that's planned for the other twin. Then it's the first to run out of the usable bottles that aren't, if there's one and that doesn't swap a warmed bottle for an unwarmed one. A bottle that has ever been warmed counts as warmed, even back in the fridge. What one twin has started isn't suggested for the other. The shelf can feed any bottle to either twin.
- **A feed from a bottle that's past a limit, or of unknown age, can be logged,** after a warning, so that the totals stay true.
- **A feed can be started and finished between nights,** from the shelf, with the usual warnings. Its bottle's clocks and milk are kept as they are by night. It's corrected in the Log like any feed, but counts in no night's totals for a twin, even if a night begins before it's finished, and raises no wrong-twin question. Its start can't be moved into a night, nor can a night be stretched or reopened over it. Sleep and diapers need a night.
- **A feed or a change counts as waking.** Both twins are awake when a night begins.
- **A chance to sleep** is time off duty and not helping, or on duty with both twins asleep, no feed under way and nothing logged. For this alone, a feed lasts until it's finished or its twin is next logged asleep, whichever comes first. Tapping Finish is an entry, so it breaks a chance to sleep. A handover wakes both parents.
- **Ending a night asks first if a feed is under way,** by either button, and names each twin and bottle. After a yes, the feed can be finished from the shelf, and counts in the night that it began in. No changes nothing.
- **A tap is questioned** only if it's odd for that twin and would suit the other: asleep or awake twice, fed or changed while asleep, a second bottle within 45 minutes, or the same diaper within 10.
- **A night's milk** is every bottle handled in it, as that bottle stands now, and for the current night those on the shelf too. If some of it was drunk in feeds that began outside the night, a line under the sum says how much.
- **Times are whole minutes, and amounts are milliliters.** A limit is passed from the minute that its clock reaches it.
- **If the device's clock is behind the log,** the page says so, and suggests no bottle and calls none good until that's put right or the clock catches up. The real time could be any amount later than the latest entry. A bottle that had reached a limit by that entry is shown as past it, even if it's the entry that's wrong. In the Log, one tap moves such an entry to now, and saving that asks about any bottle that it brings back.
- **If the device's clock goes back,** every bottle logged by then is of unknown age for good, and so is one that's handled while the clock is behind the log. Those aren't suggested or called good again, even if the clock is set right, since the page can't tell that from time passing. A parent can't vouch for one. Bottles made afterward are judged as usual. A slip into the minute before is waited out, and summer time doesn't count. A clock that's put back while the page is closed or dark, to no earlier than the page last saw, can't be noticed.
- **The last 30 nights are kept,** along with any bottle that still has milk in it. Bottles that were split from one making are kept until they can all be forgotten.

## The rules of a split

- **A bottle can be split** if it holds at least 20 ml and no twin has started it, between nights too, and even if it's past a limit. The amount starts at half, rounded down to a multiple of 10 ml, moves in tens, and leaves at least 10 ml in each bottle. It starts over if another tab changes what's in the bottle.
- **The new bottle** gets the number that a newly made one would, and in a tie counts as logged at the split. No other bottle changes, and nor does a twin's total or due time.
- **It's the same milk, so it has the same four clocks.** It's in the fridge, out or warmed as the first bottle is, and past a limit or of unknown age if that one is. Correcting the time of the making, or of a step before the split, corrects both. Later steps are each bottle's own.
- **The milk is counted once.** On the shelf and in a night's table, each bottle counts as made with its share. A night in which the milk was handled before the split counts both bottles, so its sum stays as it was. The Log and Make bottles go by the amount that was really made.
- **The Log has one entry for it.** Its time stays in order on both bottles, and its amount can't be corrected. While it stands, the making can't be removed.
- **It can be removed** while neither bottle has a later step. The milk goes back, and the new bottle goes. If that one was of unknown age, the first is from then on.

## The rules of the plan

- **A routine** is an interval from 1h to 6h and a usual amount from 10 to 360 ml. In Settings, each twin has both or neither, and starts with neither. Morning starts as 7:00 AM. With no routine, there's no plan.
- **Last fed** is a twin's latest feed, even from before this night, and even one of 0 ml. Here and below, a feed is ignored if it began more than 6h before this night did, or with no night running, 6h before now.
- **A twin with a routine is due** one interval after their latest feed began, even if it's under way. A feed that's finished with 0 ml doesn't count. With no feed, they're due now.
- **The plan** lists each such twin's feeds: the first when due, or now if overdue, and then one every interval. They go in time order, the left twin first in a tie, and stop short of the first morning after this night began, or with no night running, after now. Once a running night reaches that morning, no plan shows. It logs nothing.
- **A feed gets one bottle or none.** That bottle holds at least the twin's usual amount, and could be suggested for them at that minute if it's left as it is. As many feeds as possible get one. Among such plans, earlier feeds get one before later ones. Among those, each feed in turn gets the bottle that runs out soonest, and in a tie the one logged first.
- **The briefing** for a twin with a routine names their next feed's planned bottle, or says that it needs making. If that feed is beyond the plan, it gives only the due time.
- **While the clock is behind the log,** no plan or due time shows.
- **Morning is by the device's time zone.** When the clocks change, a time that comes twice is taken the first time, and one that's skipped moves forward. Intervals are real minutes. A browser that doesn't know its zone shows no plan.

## The code

site/src/rules/ has the rules and their claims, with no vars or views. Screens get every verdict on a bottle from advice.stet there. schedule.stet has the due times, and plan.stet the plan, whose bottles sharing.stet hands out. site/src/state.stet holds the saved journal and the time, and notices the clock going back, site/src/device.stet has the clock that tests can turn, site/src/words.stet has the shared wording, and site/src/views/ draws the screens.

It uses Stet's look, icons, tabs, dialogs, toasts and data table. Three parts were left:
- extra/data_table, for the Log, which is a list of large buttons under day headings and has no columns to sort.
- extra/undo, since there's one step to undo, and it has to be refused if another tab has logged something since.
- widgets/relative_time, which says "3 hours ago" where a parent needs "3h 44m ago".
