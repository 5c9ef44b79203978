// The feeds until morning: one line to take in at a glance, and the whole list.
import fields
import icons { Icon }
import extra/data_table
import ../rules/plan { Plan, PlannedFeed }
import ../state
import ../words

// The list may be a long way down, so a tap here goes to it.
pub view PlanSummary(plan: Plan) {
  live is_short = plan.feeds.any(feed => feed.pick is none)

  fn go_to_list() {
    Window.focus("plan")
    Window.scroll_into_view("plan")
  }

  <button class="plain plan-summary" class.short={@is_short} on.click={go_to_list()}>
    <Icon name={if @is_short { icons.triangle_alert } else { icons.circle_check }}/>
    <span>{words.summary(plan)}</span>
  </button>
}

pub data Row { id: Text, time: Text, twin: Text, bottle: Text, is_to_make: Bool }
pub Row is fields.Fields

fn row(feed: PlannedFeed) -> Row {
  Row {
    id: "{feed.at} {feed.twin.name}",
    time: words.time(feed.at),
    twin: state.household.twin(feed.twin),
    bottle: if feed.pick is some(pick) {
      "Bottle {pick.bottle.number}"
    } else {
      "Make {feed.ml} ml"
    },
    is_to_make: feed.pick is none,
  }
}

pub view PlanTable(plan: Plan) {
  live title = "Feeds until {words.time(plan.morning)}"
  live rows = plan.feeds.map(feed => row(feed))
  live columns = [
    data_table.column("time", "Time", sortable: false),
    data_table.column("twin", "Twin", sortable: false),
    data_table.column("bottle", "Bottle", sortable: false),
  ]
  live table = data_table.table(@rows, it => it.id, @columns, is_paged: false)

  <section class="panel plan" id="plan" tabindex="-1" aria-label={@title}>
    <h2>{@title}</h2>
    if plan.feeds.is_empty() {
      <p class="muted">"No feed is due before then."</p>
    } else {
      <data_table.Table table={@table} label={@title} class="snug-table" cards={false}>
        view cell(shown, field) {
          <span class.to-make={shown.is_to_make and field == "bottle"}>
            {@table.cell_text(shown, field)}
          </span>
        }
      </data_table.Table>
    }
  </section>
}
