import ../rules/family { Twin }

pub table Mood | label: Str {
  asleep       | "Asleep"
  awake        | "Awake"
  feeding      | "Feeding"
}

// The twins differ in their hair as well as their color, so they can be told apart in dim light.
pub view Face(twin: Twin, mood: Mood) {
  <svg class="face twin-{twin.name}" viewBox="0 0 120 110" aria-hidden="true">
    <g class="skin">
      <circle cx="17" cy="66" r="8"/>
      <circle cx="103" cy="66" r="8"/>
      <ellipse cx="60" cy="63" rx="43" ry="41"/>
    </g>
    <path
      class="hair"
      d={
        if twin == :first {
          "M58 25c-4-10 2-19 10-17 7 2 5 11-1 10"
        } else {
          "M60 24V9M52 25l-7-12M68 25l7-12"
        }
      }
    />
    <circle class="cheek" cx="34" cy="76" r="7"/>
    <circle class="cheek" cx="86" cy="76" r="7"/>
    match mood {
      :asleep => {
        <path class="line" d="M35 62q8 8 16 0M69 62q8 8 16 0M56 83q4 3 8 0"/>
        <path class="snore" d="M98 22h8l-8 9h8"/>
        <path class="snore later" d="M108 4h10l-10 12h10"/>
      }
      :awake => {
        <circle class="ink" cx="43" cy="62" r="5"/>
        <circle class="ink" cx="77" cy="62" r="5"/>
        <ellipse class="ink" cx="60" cy="84" rx="6" ry="7"/>
      }
      :feeding => {
        <path class="line" d="M35 64q8-8 16 0M69 64q8-8 16 0"/>
        <g transform="rotate(22 60 82)">
          <rect class="ink" x="56" y="78" width="14" height="8" rx="4"/>
          <rect class="milk" x="72" y="72" width="36" height="20" rx="6"/>
          <rect class="collar" x="67" y="70" width="8" height="24" rx="3"/>
        </g>
      }
    }
  </svg>
}
