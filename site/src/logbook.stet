// The birdwatcher's notes: what has happened, and which of the things to try have been done.
import ./flock { Flock }
import ./motion { ticks_per_second }
import ./news { News }
import ./warblers { Warbler }

const most_entries = 40

// A pluck or a landing can take a second to unseat a bird. So a flurry is only over, and can only
// be judged, after two quiet seconds, with every bird perched and fewer than eight out of reach.
const ticks_to_settle = 2 * ticks_per_second

pub table Feat    | label: Str                 | praise: Str {
  just_one        | "Unseat just one bird"     | "One bird left, and the rest sat tight."
  eight_stretched | "Stretch eight, lose none" | "Eight birds were out of reach at once, and every one held on."
  blackpoll       | "Unseat the Blackpoll"     | "Even the Blackpoll, the steadiest kind of all, has let go."
  empty_line      | "Empty the line"           | "Every bird is in the air. Now let whoever lands rest."
  all_seen_off    | "See all twelve off"       | "One of every kind has rested and flown on. Fair winds to them."
}

pub data Entry { key number: Int, seconds: Int, news: News }

// What has happened since the flock last settled. Every takeoff is counted, but the two flags are
// only set by what was the birdwatcher's own doing.
data Flurry {
  takeoffs: Int = 0,
  has_unseated: Bool = false,
  has_stretched_eight: Bool = false,
  quiet_ticks: Int = 0,
}

pub type Logbook {
  // The newest is first.
  pub readonly entries: List<Entry> = [],
  pub readonly feats: Set<Feat> = Set(),
  // The kinds that have flown on by the birdwatcher's own doing.
  pub readonly seen_off: Set<Warbler> = Set(),
  flurry: Flurry = Flurry {},
}
  claim @feats.has(:all_seen_off) == every kind: Warbler { @seen_off.has(kind) }
  claim @entries.size <= most_entries
  // The numbers count down, so no two entries have the same key.
  claim every i, entry in @entries { entry.number == @entries[0].number - i }

pub fn Logbook.new() -> Logbook { Logbook {} }

spec fn are_all_perched(flock: Flock) -> Bool {
  every warbler: Warbler { flock.is_perched(warbler) }
}

// The feat has been awarded, or has had its deciding moment and only waits for the flock to settle.
pub spec fn Logbook.gives_credit_for(self, feat: Feat) -> Bool {
  @feats.has(feat)
    or (feat == :just_one and @flurry.has_unseated)
    or (feat == :eight_stretched and @flurry.has_stretched_eight)
}

pub spec fn gives_no_more_credit(before: Logbook, after: Logbook) -> Bool {
  counts_no_more = every kind: Warbler { after.seen_off.has(kind) == before.seen_off.has(kind) }
  counts_no_more and every feat: Feat {
    if after.gives_credit_for(feat) { before.gives_credit_for(feat) }
  }
}

spec fn flies_on(kind: Warbler, news: [News]) -> Bool {
  news.any(item => item is :let_go(warbler, _, :rested) and warbler == kind)
}

// Each item gets an entry, newest first, and only those past the fortieth are lost.
pub spec fn writes_down(news: [News], before: Logbook, after: Logbook) -> Bool {
  after.entries.size == min(news.size + before.entries.size, 40)
    and every i, entry in after.entries {
      if i < news.size {
        entry.news == news[news.size - 1 - i]
      } else {
        entry == before.entries[i - news.size]
      }
    }
}

// Writes down one tick's news, and awards any feat that it has earned. A feat's deciding moment has
// to come in a tick that's the birdwatcher's own doing.
pub fn Logbook.note(
  edit self,
  news: [News],
  seconds: F64,
  flock: Flock,
  is_own_doing: Bool = false,
) {
  claim writes_down(news, old self, self)
  claim is_own_doing or gives_no_more_credit(old self, self)

  spec takeoffs = old @flurry.takeoffs + news.count(item => item is :let_go(_, _, _))
  spec unseats = is_own_doing and news.any(item => item is :let_go(_, _, _))
  spec has_unseated = old @flurry.has_unseated or unseats
  spec has_stretched_eight =
    old @flurry.has_stretched_eight or (is_own_doing and stretched_count(flock) >= 8)
  spec is_quiet = are_all_perched(flock) and stretched_count(flock) < 8
  spec is_over = is_quiet and old @flurry.quiet_ticks + 1 >= 2 * 240

  // A kind is counted when one of them is first seen off, and stays counted.
  claim every kind: Warbler {
    @seen_off.has(kind) == ((old @seen_off).has(kind) or (is_own_doing and flies_on(kind, news)))
  }

  // A feat is awarded when it's first earned, and is kept from then on.
  claim every feat: Feat {
    spec is_earned = match feat {
      :just_one => is_over and takeoffs == 1 and has_unseated
      :eight_stretched => is_over and takeoffs == 0 and has_stretched_eight
      :blackpoll => is_own_doing and news.any(item => item is :let_go(:blackpoll, _, _))
      :empty_line => unseats and every warbler: Warbler { not flock.is_perched(warbler) }
      :all_seen_off => every kind: Warbler { @seen_off.has(kind) }
    }

    @feats.has(feat) == ((old @feats).has(feat) or is_earned)
  }

  claim @flurry.takeoffs == if is_over { 0 } else { takeoffs }
  claim @flurry.has_unseated == (has_unseated and not is_over)
  claim @flurry.has_stretched_eight == (has_stretched_eight and not is_over)
  claim @flurry.quiet_ticks
    == if is_quiet and not is_over { old @flurry.quiet_ticks + 1 } else { 0 }

  for item in news {
    number = @entries.first().map(entry => entry.number + 1) else 1
    @entries.insert(0, Entry { number, seconds: seconds.to_int_clamped(0), news: item })
    if item is :let_go(_, _, _) { @flurry.takeoffs += 1 }
  }

  @entries.truncate(most_entries)
  are_eight_stretched = stretched_count(flock) >= 8
  @flurry.quiet_ticks = if is_full(flock) and not are_eight_stretched {
    @flurry.quiet_ticks + 1
  } else {
    0
  }

  if is_own_doing { @give_credit(news, flock, are_eight_stretched) }
  if @flurry.quiet_ticks >= ticks_to_settle { @judge_flurry() }
}

fn Logbook.give_credit(edit self, news: [News], flock: Flock, are_eight_stretched: Bool) {
  if are_eight_stretched { @flurry.has_stretched_eight = true }
  if news.any(item => item is :let_go(:blackpoll, _, _)) { @feats.add(:blackpoll) }
  if news.any(item => item is :let_go(_, _, _)) {
    @flurry.has_unseated = true
    if flock.roost.perched_count() == 0 { @feats.add(:empty_line) }
  }

  add_those_that_flew_on(edit @seen_off, news)
  if Warbler.all.all(kind => @seen_off.has(kind)) { @feats.add(:all_seen_off) }
}

fn add_those_that_flew_on(edit kinds: Set<Warbler>, news: [News]) {
  claim every kind: Warbler {
    kinds.has(kind) == ((old kinds).has(kind) or flies_on(kind, news))
  }

  for item in news {
    if item is :let_go(kind, _, :rested) { kinds.add(kind) }
  }
}

fn Logbook.judge_flurry(edit self) {
  if @flurry.takeoffs == 1 and @flurry.has_unseated { @feats.add(:just_one) }
  if @flurry.takeoffs == 0 and @flurry.has_stretched_eight { @feats.add(:eight_stretched) }
  @flurry = Flurry {}
}

// What `note` would make of this logbook. It's for claims, which can't make a call that edits.
pub fn Logbook.noted(
  self,
  news: [News],
  seconds: F64,
  flock: Flock,
  is_own_doing: Bool,
) -> Logbook {
  var logbook = copy self
  logbook.note(news, seconds, flock, is_own_doing)
  logbook
}

// Each bird is where its latest entry says. One with no entry is perched, unless it may have had
// one that's no longer kept.
pub fn Logbook.agrees_with(self, flock: Flock) -> Bool {
  Warbler.all.all(warbler => {
    is_perched = flock.roost.place(warbler) != :flying
    match @entries.first_where(entry => entry.news.subject() == warbler) {
      some(latest) => is_perched == (latest.news is :landed(_, _, _))
      none => is_perched or @entries.size == most_entries
    }
  })
}

fn is_full(flock: Flock) -> Bool {
  claim result == are_all_perched(flock)

  flock.roost.perched_count() == Warbler.all.size
}

fn stretched_count(flock: Flock) -> Int {
  claim result == Warbler.all.count(
    warbler => flock.is_perched(warbler) and not flock.posture(warbler).is_steady()
  )

  Warbler.all.count(warbler => flock.activity(warbler) == :out_of_reach)
}

pub fn Entry.time(self) -> Text { "{@seconds / 60}:{(@seconds % 60).zero_pad(2)}" }

pub fn Entry.sentence(self) -> Text {
  match @news {
    :let_go(bird, shaking, condition) => {
      ending = if condition == :rested { ", and flew on" } else { "" }
      "{bird.short_title()} let go at {shaking}, past its {bird.tolerance(condition)}{ending}."
    }
    :landed(bird, gap, is_new) => {
      opening = if is_new { "A new " } else { "" }
      "{opening}{bird.short_title()} fitted its {bird.width} mm into a gap of {gap}."
    }
  }
}
