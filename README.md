# Twins Night Handover

A one-thumb log for two parents who split the night with twins. It stays open on a tablet in the kitchen, follows sleep, feeds and each bottle's clocks, and briefs whoever wakes up next. There's no server and no account: everything stays in the browser.

    stet run --watch    # serves it at http://127.0.0.1:8080
    stet test           # the page tests need Chromium
    stet prove

It's written in Stet, whose pages are experimental. It has been tried only in Chromium.

## Using it

Enter four names and your bottle limits, or choose **Try it on an example night**, which saves nothing.

- **Tonight.** Say who has the first shift. Tap each twin as they sleep, wake and are changed. Make, chill, warm and pour away bottles on the shelf. The large button on a twin's card starts the bottle to use first, and then finishes it. If a tap looks meant for the other twin, the page asks.
- **Handover.** Read each baby's night, each parent's longest chance to sleep and where the milk went. Leave a note, take over, or end the night. Earlier nights are here too.
- **Log.** Tap an entry to change its twin, time or amount, or to remove it. The latest tap also has an Undo for a few seconds.

The limits that it starts with are only examples. It isn't medical advice, and it knows only what's tapped and what the device's clock says.

## The rules it keeps

A bottle has four clocks: since it was made, its total time out of the fridge, since it was first warmed, and since its first sip.

| Rule | Proved | Only tested |
|-|-|-|
| A bottle past any limit is never suggested. | The suggested bottle has every clock under its limit. One is suggested whenever any is fit, and no fit one runs out sooner. The time that a bottle is said to have left is exactly how long until it's past a limit, if it stays where it is. | That each clock reads the right number of minutes, against a minute-by-minute model. What else makes a bottle unfit, such as being in use. That the page passes in the parents' limits and the current time. |
| Chilling a bottle again never restarts its clock. | Chilling, taking out, warming and starting a bottle set no clock back. Chilling makes no difference to three of the clocks. A bottle that's past a limit is still past it after going into the fridge or out of it. | That the fridge pauses the fourth, and that it carries on from there. |
| Drunk, discarded and remaining equal the amount made. | It holds for every bottle, after every step and correction, and for the totals of any list of bottles. | Which bottles count toward a night. That saved amounts which don't add up are refused. |
| Reassigning a feed updates both twins' totals together. | The feed's whole amount leaves one twin's total and joins the other's, and the two add up to the same as before in every night. | That a total counts the right feeds. That the page's buttons reassign the right one, and show those totals. |
| A parent's longest chance to sleep is the longest. | Given the times when a parent was busy, the answer overlaps none of them, and no free stretch is longer. | Finding those times. |

It's also proved that a new bottle's number isn't that of one with milk in it, and that the Erase button's code runs only after a yes. Everything else is only tested: the sleep figures, the wrong-twin questions, corrections, saving, and what's drawn. The page is set up to open offline once it has been loaded, which isn't tested.

## What was decided where the brief is silent

- **The fridge pauses one clock,** the time out of the fridge, and resets none.
- **Corrections change the record.** Undo, removing a step, changing its time or lengthening a limit can bring a bottle back within its limits. Limits apply to all bottles at once.
- **The bottle to use first** is the one that runs out soonest. What one twin has started isn't suggested for the other.
- **A feed from a bottle that's past a limit can be logged,** after a warning, so that the totals stay true.
- **A feed or a change counts as waking.** Both twins are awake when a night begins.
- **A chance to sleep** is time off duty and not helping, or on duty with both twins asleep, no feed under way and nothing logged. A handover wakes both parents.
- **A tap is questioned** only if it's odd for that twin and would suit the other: asleep or awake twice, fed or changed while asleep, a second bottle within 45 minutes, or the same diaper within 10.
- **A night's milk** is every bottle handled in it, as that bottle stands now, and for the current night those on the shelf too.
- **Times are whole minutes, and amounts are milliliters.** A limit is passed from the minute that its clock reaches it. If the device's clock is behind the log, the page says so, and suggests no bottle that was handled "in the future".
- **The last 30 nights are kept,** along with any bottle that still has milk in it.

## The code

site/src/rules/ has the rules and their claims, with no vars or views. site/src/state.stet holds the saved journal and the clock, site/src/words.stet has the shared wording, and site/src/views/ draws the screens.

It uses Stet's look, icons, tabs, dialogs, toasts and data table. Three parts were left:
- extra/data_table, for the Log, which is a list of large buttons under day headings and has no columns to sort.
- extra/undo, since there's one step to undo, and it has to be refused if another tab has logged something since.
- widgets/relative_time, which says "3 hours ago" where a parent needs "3h 44m ago".
