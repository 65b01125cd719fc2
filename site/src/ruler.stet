// The hagfish laid out straight, to show where the hands, the knot and the slime are along it.
import ./commentary { centimeters }
import ./exhibit
import ./knots { Kind }

// The drawing's unit is a bead.
pub view Ruler() {
  live free_tail = exhibit.shown.fish.free_tail()
  live knot = exhibit.shown.fish.knot
  live grips = exhibit.shown.fish.grips
  live coat = exhibit.shown.fish.coat

  <section class="ruler">
    <h3>"Free tail: " <output aria-live="off">"{centimeters(@free_tail)} cm"</output></h3>
    <svg
      viewBox="-1 -5 86 10"
      role="img"
      aria-label="The hagfish laid out straight, from tail to head"
    >
      for bead, slime in @coat key bead {
        if slime > 0 {
          <rect
            class="slime"
            x={bead}
            y="-2.6"
            width="1"
            height="5.2"
            opacity={F64(slime) / 220.0}
          />
        }
      }
      <path class="body" d="M0 0Q0-1.5 6-1.5H78a3 1.5 0 0 1 0 3H6Q0 1.5 0 0"/>
      <circle class="eye" cx="78.5" cy="-0.4" r="0.45"/>
      if @knot is some(tied) {
        (from, to) = tied.span_on_body()
        <rect class="knot" x={from} y="-2.6" width={to - from} height="5.2" rx="2.6"/>
      }
      for hand, grip in @grips key hand {
        if grip is some(bead) {
          <path
            class="grip"
            transform="translate({bead} 0)"
            d="M.5-1.5l-1.6-3h3.2zM.5 1.5l-1.6 3h3.2z"
          />
        }
      }
    </svg>
    <Need kind={:overhand} name="overhand" free_tail={@free_tail}/>
    <Need kind={:figure_eight} name="figure-eight" free_tail={@free_tail}/>
  </section>
}

// A bar as long as the stretch that a knot takes, which is lit while there's that much free.
// It's outside the drawing, so that its words don't shrink with that.
view Need(kind: Kind, name: Str, free_tail: Int) {
  <div class="need" class.fits={free_tail >= kind.size}>
    <span class="bar" style.width="{F64(kind.size) * 100.0 / 86.0}%"></span>
    <span class="words">"{name}, {centimeters(kind.size)} cm"</span>
  </div>
}
