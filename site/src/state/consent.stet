// Asks a parent before a change brings back a bottle that's past a limit.
import locale
import widgets/dialog
import ../rules/bottle { Bottle }
import ../rules/revivals { NeedsYes }
import ../state

// Makes a change, asking first if it would bring a bottle back, and returns false after a no. Time
// passes and other tabs save while a question is open, so the change is judged afresh after a yes.
internal fn with_consent(attempt: fn([Bottle]) fails NeedsYes) -> Bool {
  var needed = attempt_afresh(attempt, [])
  while needed is some(NeedsYes { bottles }) {
    if not await ask_to_bring_back(bottles) { return false }
    needed = attempt_afresh(attempt, bottles)
  }

  true
}

fn attempt_afresh(attempt: fn([Bottle]) fails NeedsYes, agreed: [Bottle]) -> NeedsYes? {
  state.refresh()
  attempt(agreed) catch needed { return needed }
  none
}

fn ask_to_bring_back(bottles: [Bottle]) -> Bool {
  numbers = locale.list(bottles.map(bottle => bottle.number).sorted().map(number => "{number}"))
  (noun, they_are, them) = if bottles.size == 1 {
    ("bottle", "It's", "it")
  } else {
    ("bottles", "They're", "them")
  }

  await dialog.confirm(
    "Bring back {noun} {numbers}?",
    detail: "{they_are} past a limit now, and this change would put {them} within every limit. Say yes only if the change is right.",
    accept: "Yes, change it",
    decline: "No, leave it",
    is_destructive: true,
  )
}
