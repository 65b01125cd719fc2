// The placard below the tank, which says what the hagfish is doing.
import ./commentary
import ./draw/labels
import ./exhibit
import ./ruler { Ruler }

pub view Placard() {
  <footer>
    <Commentary/>
    <Ruler/>
    <Crossings/>
  </footer>
}

view Commentary() {
  live caption = commentary.caption(exhibit.shown)

  <section class="commentary" role="status">
    <h2>{@caption.headline}</h2>
    <p>{@caption.detail}</p>
  </section>
}

view Crossings() {
  live passes = commentary.knot_passes(exhibit.shown)

  <section class="crossings">
    <h3>"Crossings" <span class="wide-only">", from tail to head"</span></h3>
    if @passes.is_empty() {
      <p>{commentary.why_no_passes(exhibit.shown)}</p>
    } else {
      <ol>
        for i, pass in @passes key i {
          match pass {
            :over(number) => <PassMark side="over" number={number}/>
            :under(number) => <PassMark side="under" number={number}/>
          }
        }
      </ol>
    }
  </section>
}

view PassMark(side: Literal, number: Int) {
  <li class={side} style.color={labels.color_of(number)}><span>"{side} "</span><b>{number}</b></li>
}
