// Every entry, newest first. Each is a button that opens it for correcting.
import icons { Icon }
import ../rules/entries { Entry }
import ../rules/family { Twin }
import ../state
import ../words
import ./entry_sheet { EntrySheet }

const page_size = 60

type Filter = everything | twin(Twin) | bottles

const filters: List<Filter> = [:everything, :twin(:first), :twin(:second), :bottles]

fn Filter.lets_through(self, entry: Entry) -> Bool {
  match self {
    :everything => true
    :twin(twin) => entry.twin() == twin
    :bottles => entry.deed is not :tapped(_)
  }
}

fn Filter.label(self) -> Text {
  match self {
    :everything => "All"
    :twin(twin) => state.household.twin(twin)
    :bottles => "Bottles"
  }
}

table icon_for(deed: entries.Deed) -> icons.Drawing {
  :tapped(:cared(_, :fell_asleep)) => icons.moon
  :tapped(:cared(_, :woke))        => icons.sun
  :tapped(:cared(_, :wet))         => icons.droplet
  :tapped(:cared(_, :dirty))       => icons.cloud
  :tapped(:noted(_))               => icons.sticky_note
  :tapped(_)                       => icons.users
  :moved(_, :chill)                => icons.snowflake
  :moved(_, :take_out)             => icons.arrow_up_from_line
  :moved(_, :warm)                 => icons.flame
  :moved(_, :pour_away)            => icons.trash_2
  :split(_, _, _)                  => icons.split
  else                             => icons.milk
}

pub view History() {
  var filter = Filter.everything
  var limit = page_size
  var open_id: Int? = none
  live all = entries.newest_first(state.journal)
  live matching = @all.filter(entry => @filter.lets_through(entry))
  live shown = @matching[..min(@limit, @matching.size)].map(entry => copy entry)

  <div class="log">
    <hgroup><h1>"Log"</h1><p>"Tap an entry to change its twin, its time or its amount."</p></hgroup>
    <div class="filters" role="group" aria-label="Show">
      for index, choice in filters key index {
        <button aria-pressed={choice == @filter} on.click={@filter = choice}>
          {choice.label()}
        </button>
      }
    </div>
    if @shown.is_empty() { <p class="empty">"Nothing has been logged here yet."</p> }
    <ol>
      for index, entry in @shown key entry.stamp.id {
        day = words.day(entry.stamp.at)
        <li>
          if index == 0 or words.day(@shown[index - 1].stamp.at) != day { <h2>{day}</h2> }
          <Line entry={entry} on.open={@open_id = entry.stamp.id}/>
        </li>
      }
    </ol>
    if @matching.size > @limit {
      <button on.click={@limit += page_size}>"Show earlier entries"</button>
    }
  </div>
  if @all.first_where(entry => entry.stamp.id == @open_id) is some(entry) {
    <EntrySheet key={entry.stamp.id} entry={entry} on.close={@open_id = none}/>
  }
}

view Line(entry: Entry, on.open) {
  <button
    class="plain entry"
    class.twin-first={entry.twin() == Twin.first}
    class.twin-second={entry.twin() == Twin.second}
    on.click={on.open()}
  >
    <time>{words.time(entry.stamp.at)}</time>
    <Icon name={icon_for(entry.deed)}/>
    <span>{words.entry(state.household, entry)}</span>
    <Icon name={icons.pencil} class="pencil"/>
  </button>
}
