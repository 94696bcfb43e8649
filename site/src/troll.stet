// The troll's portrait, under the arch of his bridge.

pub type Mood = bored | cross | sly | gleeful

table mouth(mood: Mood) -> Str {
  :bored   => "M35 88Q60 94 85 88"
  :cross   => "M35 92Q60 84 85 92"
  :sly     => "M35 90Q66 98 87 84"
  :gleeful => "M33 82Q60 88 87 82Q80 101 60 101T33 82z"
}

table brows(mood: Mood) -> Str {
  :bored   => "M38 53h15M67 53h15"
  :cross   => "M38 48l16 7M66 55l16-7"
  :sly     => "M38 54h15M67 50q8-6 15-1"
  :gleeful => "M38 50q7-5 15-2M67 48q8-3 15 2"
}

pub view Troll(mood: Mood) {
  <svg class="troll {mood.name}" viewBox="0 0 120 124" aria-hidden="true">
    <path class="arch" d="M7 124V60a53 53 0 0 1 106 0v64"/>
    <path class="mortar" d="M7 124V60a53 53 0 0 1 106 0v64"/>
    <path class="cloth" d="M15 123q2-27 45-29q43 2 45 29z"/>
    <g class="head">
      <path class="skin" d="M32 56 6 46q2 27 24 29zM88 56l26-10q-2 27-24 29z"/>
      <path class="skin" d="M32 42h56q10 30 8 44q-3 23-36 23t-36-23q-2-14 8-44z"/>
      <path class="cloth" d="M32 40 26 24q34-20 68 0l-6 16z"/>
      <path class="peak" d="M27 44q33-17 66 0q-33-3-66 0z"/>
      <circle class="brass" cx="60" cy="26" r="5.5"/>
      <g class="eyes">
        for x in [46, 74] {
          <circle class="ivory" cx={x} cy="59" r="6"/>
          <circle class="pupil" cx={x - 2} cy="59.5" r="2"/>
        }
      </g>
      <path class="brows" d={brows(mood)}/>
      <path class="mouth" d={mouth(mood)}/>
      <path class="ivory" d="M38 91q-4-9 0-16q6 6 8 17zM82 91q4-9 0-16q-6 6-8 17z"/>
      <path class="nose" d="M56 59q-2 7-7 12c-4 14 26 14 22 0q-5-5-7-12"/>
      <circle class="wart" cx="66" cy="73" r="2"/>
    </g>
    <circle class="brass" cx="60" cy="116" r="3"/>
  </svg>
}
