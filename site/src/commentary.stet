// What the page says about the hagfish.
import ./aquarium { Aquarium }
import ./crossings { Pass }
import ./knots { Kind }

// The hagfish is 60 cm long. Rounding down means that a stretch that's too short never reads as
// enough.
pub fn centimeters(beads: Int) -> Int { beads * 3 / 4 }

pub data Caption { headline: Text, detail: Text }

pub fn caption(aquarium: Aquarium) -> Caption {
  fish = aquarium.fish
  knot_name = fish.knot?.kind.title else "a knot"
  (headline, detail): (Text, Text) = match aquarium.activity() {
    :untangling if aquarium.lookout.sees_tangle => (
      "In a tangle",
      "This knot is an accident, and not one that it tied. It's slithering through the loops to undo it.",
    )
    _ if aquarium.lookout.sees_tangle => (
      "In a tangle",
      "This knot is an accident, and not one that it tied. Its body has strayed through a loop of itself.",
    )
    :resting if fish.is_slimy() => (
      "Limp, and covered in slime",
      "Leave it be, and it will tie a knot just to wipe itself clean.",
    )
    :resting | :swimming if aquarium.escapes == 0 => (
      "Go on, grab it",
      "Drag it anywhere, or tap it and a hand will keep hold for you. Take a second grip to stretch it.",
    )
    :resting | :swimming if aquarium.chosen_kind == :overhand => (
      "It got away",
      "Try two hands, or drape it over the rocks. For a fancier knot, choose Figure-eight.",
    )
    :resting | :swimming if aquarium.chosen_kind == :figure_eight => (
      "It got away",
      "Try two hands, or drape it over the rocks. Held by the tail, it has to make room for its knot.",
    )
    :resting | :swimming => (
      "It got away",
      "Try two hands, or drape it over the rocks. Held by the head, it has room for a fancier knot.",
    )
    :startled =>
      ("Slime first", "Pores along its sides fire threads and mucus, which swell up in seawater.")
    :squirming if aquarium.chosen_kind == :figure_eight => (
      "No room for a knot",
      "A figure-eight takes {centimeters(Kind.figure_eight.size)} cm of free tail, so it backs through your fingers until it has that much.",
    )
    :squirming => (
      "No room for a knot",
      "A knot takes {centimeters(Kind.overhand.size)} cm of free tail, so it backs through your fingers until it has that much.",
    )
    :shifting => (
      "Trying another spot",
      "Its last knot jammed there, so it backs a little way through your fingers before it ties the next.",
    )
    :tying => (
      "Tying {knot_name}",
      "The tail curls into a loop, and its tip threads through. With no backbone, that's easy.",
    )
    :sliding => (
      "Sliding the knot along",
      "The body flows through the knot, which keeps its crossings and wipes the skin clean.",
    )
    :levering => (
      "Levering itself free",
      "The knot is braced against your fingers, and hauls the rest of the body through them.",
    )
    :slipping_off => (
      "Slipping the knot off",
      "The head ducks back through the loop, and the crossings come undone one by one.",
    )
    :backing_off =>
      ("The knot has jammed", "It sends the knot back off its tail, so that it can try again.")
    :wriggling_out => (
      "Wriggling out, knot and all",
      "The knot has jammed both ways, so it leaves that be and squirms through your fingers instead.",
    )
    :loosening => (
      "Working the knot loose",
      "The knot jammed both ways. With no hand pulling it tight, it can be eased off one end or the other.",
    )
    :untangling => (
      "Straightening out",
      "Its last knot jammed, so it swims head first to draw its body out of any loops that are left.",
    )
    :giving_up => (
      "Your hand took the knot's room",
      "That left too little free tail to finish {knot_name}, so the loop runs back off the tip.",
    )
  }

  Caption { headline, detail }
}

// What stands in for an empty list of crossings.
pub fn why_no_passes(aquarium: Aquarium) -> Str {
  match aquarium.activity() {
    _ if aquarium.lookout.sees_tangle => "A tangle's crossings aren't listed."
    :tying => "None yet. They appear as the tail threads through its loop."
    :slipping_off => "None left. The last of the loop is slipping off the head."
    :backing_off | :giving_up => "None left. The loop is running back off the tail."
    else => "None just now. As a knot slides, this list never changes."
  }
}

// These are read from the body as it lies, and not from what the knot is meant to be.
pub fn knot_passes(aquarium: Aquarium) -> List<Pass> {
  claim if aquarium.fish.knot is some(knot) and knot.is_whole() { result == knot.kind.passes() }

  knot = aquarium.fish.knot else return []
  crossings.passes(aquarium.fish.body.beads, knot.start, knot.end())
}
