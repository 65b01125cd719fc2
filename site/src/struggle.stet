// The record of one struggle, from a grab until the hagfish is next free with no knot of its own.
//
// It has a moment for each tick, which is the aquarium as it was just before the next. Those would
// be far too large to keep, but the same aquarium always moves on in the same way. So it keeps a
// few of them whole, and gets to the others by playing the same frames again.
import ./aquarium { Aims, Aquarium }
import ./commentary
import ./hagfish { Hagfish }
import ./physics { ticks_per_second }

// These are in ticks. Longer chapters would take less memory, and longer to wind through.
const longest_record = 30 * ticks_per_second
const longest_chapter = ticks_per_second / 5

// All that came from outside in one of the page's frames, and the tick that it got to.
data Frame { aims: Aims, seconds: F64, last_tick: Int }

// A stretch in which the visitor did nothing but move the hands about.
data Chapter { start: Aquarium, frames: List<Frame> = [] }

data Headline { first_tick: Int, words: Text }

pub type Struggle {
  pub readonly first_tick: Int,
  chapters: List<Chapter>,
  headlines: List<Headline> = [],
  pub readonly latest: Aquarium,
}
  // The aquariums that are kept whole are in the order in which they happened.
  claim every later in 1..@chapters.size {
    every earlier in 0..later {
      @chapters[earlier].start.ticks < @chapters[later].start.ticks
    }
  }

pub fn Struggle.new(grabbed: Aquarium) -> Struggle {
  var struggle = Struggle {
    first_tick: grabbed.ticks,
    chapters: [Chapter { start: grabbed }],
    latest: grabbed,
  }

  struggle.note_headline(grabbed)
  struggle
}

pub fn Struggle.last_tick(self) -> Int { @latest.ticks }

pub fn Struggle.is_over(self) -> Bool { not @latest.is_held_or_knotted() }

// The ticks at which the headline changes, in order.
pub fn Struggle.marks(self) -> List<Int> {
  @headlines.map(headline => headline.first_tick).filter(tick => tick > @first_tick)
}

// Notes whatever the visitor has done to the aquarium since the latest moment.
pub fn Struggle.note_handling(edit self, aquarium: Aquarium) {
  if aquarium.visitor_changes == @latest.visitor_changes {
    @latest.repeat_aims(aquarium.aims())
  } else {
    @go_on_from(aquarium)
  }
}

// Makes this the latest moment, and forgets any that it had from then on.
pub fn Struggle.go_on_from(edit self, moment: Aquarium) {
  claim identical(@latest, moment) and @first_tick == old @first_tick
  claim every chapter in @chapters { chapter.start.ticks <= moment.ticks }

  @chapters.retain(chapter => chapter.start.ticks < moment.ticks)
  @chapters.push(Chapter { start: moment })
  @note_headline(moment)
  @latest = moment
}

// Moves the live aquarium on, and records that up to the tick at which the struggle ends.
pub fn Struggle.advance(edit self, edit aquarium: Aquarium, seconds: F64) {
  // It lets go of just what's more than 30 s old.
  claim @first_tick == max(old @first_tick, @last_tick() - 30 * 360)

  aims = aquarium.aims()
  aquarium.advance_while(seconds, moment => {
    if not @is_over() {
      @note_headline(moment)
      if not moment.is_held_or_knotted() { @latest = moment }
    }

    true
  })

  edit chapter = @chapters[@chapters.size - 1]
  chapter.frames.push(Frame { aims, seconds, last_tick: aquarium.ticks })
  is_chapter_full = aquarium.ticks - chapter.start.ticks >= longest_chapter
  if not @is_over() {
    @note_headline(aquarium)
    @latest = aquarium
    if is_chapter_full { @chapters.push(Chapter { start: aquarium }) }
  }

  @forget_oldest()
}

fn Struggle.note_headline(edit self, moment: Aquarium) {
  words = commentary.caption(moment).headline
  @headlines.retain(headline => headline.first_tick < moment.ticks)
  if @headlines.last()?.words != words {
    @headlines.push(Headline { first_tick: moment.ticks, words })
  }
}

fn Struggle.forget_oldest(edit self) {
  @first_tick = max(@first_tick, @last_tick() - longest_record)
  while @chapters.size > 1 and @chapters[1].start.ticks <= @first_tick { @chapters.remove(0) }
  while @headlines.size > 1 and @headlines[1].first_tick <= @first_tick { @headlines.remove(0) }
}

// A place in one struggle. It keeps what's left of its chapter, so that playing on is quick.
pub type Playhead { pub readonly moment: Aquarium, chapter: Int, rest: Chapter }

pub fn Struggle.playhead_at_start(self) -> Playhead {
  var playhead = Playhead { moment: @latest, chapter: 0, rest: @chapters[0] }
  @wind(edit playhead, @first_tick)
  playhead
}

pub fn Struggle.wind(self, edit playhead: Playhead, tick: Int) {
  require @first_tick <= tick <= @last_tick()

  // On the way to a moment, nothing is done to the hagfish that wasn't recorded.
  claim never uses Hagfish.new
  claim never uses Hagfish.grab
  claim never uses Hagfish.release

  if tick == @last_tick() {
    playhead.moment = @latest
    return
  }

  chapter = @chapters.find_last_where(chapter => chapter.start.ticks <= tick)
    else panic("the first chapter starts no later than the record")
  if chapter != playhead.chapter or tick < playhead.rest.start.ticks {
    (playhead.chapter, playhead.rest) = (chapter, @chapters[chapter])
  }

  playhead.moment = playhead.rest.play_to(tick)
}

// Drops the frames that end by this tick, and returns the moment, which comes during the next.
fn Chapter.play_to(edit self, tick: Int) -> Aquarium {
  while @frames[0].last_tick <= tick { @frames.remove(0).play(edit @start, tick) }
  var moment = copy @start
  @frames[0].play(edit moment, tick)
  moment
}

fn Frame.play(self, edit aquarium: Aquarium, stop: Int) {
  aquarium.repeat_aims(@aims)
  aquarium.advance_while(@seconds, moment => moment.ticks < stop)
}
