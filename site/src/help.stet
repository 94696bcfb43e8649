// The dialog that says how to play.
import widgets/shortcuts
import ./keys
import ./parchment { Parchment }
import ./scenery { Blot }

pub view Help(on.close) {
  <Parchment heading="How to play" on.close={on.close()}>
    <p>
      "A peddler crossed every bridge once, in one unbroken walk. He paid 1 coin at the first, "
      "2 at the second, and so on. Each island’s ledger is the sum of the tolls on its bridges. "
      "Put every toll back where he paid it. There’s one answer, and you never need to guess."
    </p>
    <div class="lessons">
      <Lesson heading="Tolls pair up" arrival={4} departure={5}>
        "He arrives by one toll and leaves by the next. So 9 on two bridges is 4 + 5, and four "
        "bridges hold two such pairs."
      </Lesson>
      <Lesson heading="Except at the start" arrival={none} departure={1}>
        "He didn’t pay to get there, so toll 1 stands alone. Any later visits pair up as usual."
      </Lesson>
      <Lesson heading="And at the finish" arrival={7} departure={none}>
        "The last toll stands alone too. On a round trip, one island has both of the lone tolls."
      </Lesson>
    </div>
    <section class="wet">
      <svg viewBox="-90 -36 180 72" aria-hidden="true">
        <Crossing toll={8} side={-1}/>
        <Crossing toll={9} side={1}/>
        <circle class="land" r="25"/>
        <g transform="scale(.7) translate(0 -10)"><Blot seed={2}/></g>
      </svg>
      <h3>"Blots in the wet towns"</h3>
      <p>
        "Rain has smudged some ledgers, and an ink blot hides the total. The three rules above "
        "still hold there, whatever the tolls add up to, so lean on them and on the walk."
      </p>
    </section>
    <p>
      "Pick a bridge and a coin, in either order. Begin with the islands that have the fewest "
      "bridges, and ask which toll two neighbors could share. If you’re stuck, the troll sells "
      "hints. Naturally, the price rises."
    </p>
    <p>
      "To see how far you’ve got, press “Walk it”, or W. The peddler follows your tolls from the "
      "start, right or wrong, and waits where they run out. It’s free, and Escape sends him away."
    </p>
    <details>
      <summary>"Keyboard"</summary>
      <p>"Move with the arrow keys, and type a toll on a bridge."</p>
      <shortcuts.Sheet commands={keys.commands}/>
    </details>
  </Parchment>
}

view Lesson(heading: Str, arrival: Int?, departure: Int?, children: view()) {
  <section>
    <svg viewBox="-90 -36 180 72" aria-hidden="true">
      if arrival is some(toll) { <Crossing toll={toll} side={-1}/> }
      if departure is some(toll) { <Crossing toll={toll} side={1}/> }
      <circle class="land" r="25"/>
      <text>"{(arrival else 0) + (departure else 0)}"</text>
    </svg>
    <h3>{heading}</h3>
    <p>children()</p>
  </section>
}

view Crossing(toll: Int, side: Int) {
  <path d="M0 0H{side * 90}"/>
  <circle class="gold" cx={side * 57} r="16"/>
  <text x={side * 57}>"{toll}"</text>
}
