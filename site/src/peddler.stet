// The peddler, who faces right with his feet at the origin, and loses something at each plight.
import ./journey { Plight }

pub view Peddler(plight: Plight, is_walking: Bool) {
  <g
    class="peddler {plight.name}"
    class.walking={is_walking}
    class.barefoot={plight.has_reached(:bootless)}
  >
    <ellipse class="shadow" rx="15" ry="4"/>
    <g class="leg far"><Leg/></g>
    <g class="leg"><Leg/></g>
    <g class="torso" style.rotate="{Int(plight) * 3 - 4}deg">
      if not plight.has_reached(:packless) { <Pack has_pan={not plight.has_reached(:panless)}/> }
      if plight == :ruined { <Barrel/> } else { <Coat/> }
      <Head plight={plight}/>
    </g>
    if plight.has_reached(:packless) { <Cloud is_raining={plight.has_reached(:hatless)}/> }
    if plight == :jaunty { <path class="tune" d="M24-52a2 2 0 1 1-1-2v-9l5 2"/> }
  </g>
}

view Leg() {
  <path class="hose" d="M-2.5-20h5v17h-5z"/>
  <path class="foot" d="M-3-6h6v2q6 0 6 4h-12z"/>
}

view Pack(has_pan: Bool) {
  <rect class="pack" x="-26" y="-48" width="20" height="28" rx="5"/>
  <rect class="blanket" x="-29" y="-56" width="23" height="9" rx="4.5"/>
  if has_pan { <path class="pan" d="M-25-43v10a6 6 0 1 0 2 0v-10z"/> }
}

view Coat() {
  <path class="coat" d="M-6-40h12l5 25h-22z"/>
  <path class="line" d="M-1-35q-1 8 4 10"/>
  <circle class="skin" cx="5" cy="-24" r="2.6"/>
}

view Barrel() {
  <path class="skin" d="M-8-33q0-8 8-8t8 8z"/>
  <path class="pack" d="M-11-35h22q5 12 0 24h-22q-5-12 0-24z"/>
  <path class="line" d="M-13-29h26M-13-17h26M-4-40v29M4-40v29"/>
}

table mouth(plight: Plight) -> Str {
  :jaunty              => "M2-45q4 4 7 0"
  :puzzled or :panless => "M3-43.5h5"
  else                 => "M2-42q3-4 6-1"
}

view Head(plight: Plight) {
  <circle class="skin" cx="1" cy="-49" r="10.5"/>
  <path class="nose" d="M10-52q8 4 1 6"/>
  <circle class="eye" cx="5.5" cy="-50.5" r=".9"/>
  <path class="line" d={mouth(plight)}/>
  if plight.has_reached(:hatless) {
    <path class="line" d="M2-53l5-2.5M-1-59q-4-5-8-1M2-59q0-6-5-6"/>
    <path class="tear" d="M3-49q-4 5-1 5t1-5"/>
  } else {
    <path class="blanket" d="M-2-61q-3-11-12-12q1 9 12 12z"/>
    <path class="hat" d="M-12-54l6-4q1-9 8-9t7 9l7 3z"/>
  }
}

view Cloud(is_raining: Bool) {
  if is_raining {
    <path class="drops" d="M-3-78v14M6-80v12M15-78v15M23-80v18"/>
  }
  <path
    class="cloud"
    d="M-5-77a6 6 0 0 1 0-12a10 10 0 0 1 18-3a7 7 0 0 1 11 4a5.5 5.5 0 0 1 0 11z"
  />
}
