// The birdwatcher's notes: what has happened, and which of the things to try have been done.
import ./flock { Flock, News }
import ./warblers { Warbler }

const most_entries = 40

pub table Feat    | label: Str                 | praise: Str {
  just_one        | "Unseat just one bird"     | "One bird left and came back, and the rest sat tight."
  eight_stretched | "Stretch eight, lose none" | "Eight birds were out of reach at once, and every one held on."
  blackpoll       | "Unseat the Blackpoll"     | "Even the Blackpoll, the steadiest bird aboard, has let go."
  empty_line      | "Empty the line"           | "Every bird is in the air. Now let them rest."
}

pub data Entry { key number: Int, seconds: Int, news: News }

pub type Logbook {
  // The newest is first.
  pub readonly entries: List<Entry> = [],
  pub readonly feats: Set<Feat> = Set(),
  takeoffs_since_all_perched: Int = 0,
  // Eight birds have been out of reach at once, and nobody has left since.
  were_eight_stretched: Bool = false,
}
  claim @entries.size <= most_entries
  // The numbers count down, so no two entries have the same key.
  claim every i, entry in @entries { entry.number == @entries[0].number - i }

pub fn Logbook.new() -> Logbook { Logbook {} }

spec fn are_all_perched(flock: Flock) -> Bool {
  every warbler: Warbler { flock.is_perched(warbler) }
}

// The takeoffs are those since every bird was last seen perched.
spec fn is_earned(feat: Feat, flock: Flock, takeoffs: Int, were_eight_stretched: Bool) -> Bool {
  match feat {
    :just_one => are_all_perched(flock) and takeoffs == 1
    :eight_stretched => were_eight_stretched
      and are_all_perched(flock)
      and every warbler: Warbler { flock.posture(warbler).is_steady() }
    :blackpoll => not flock.is_perched(:blackpoll)
    :empty_line => every warbler: Warbler { not flock.is_perched(warbler) }
  }
}

// Each item gets an entry, newest first, and only those past the fortieth are lost.
pub spec fn writes_down(news: [News], before: Logbook, after: Logbook) -> Bool {
  after.entries.size == min(news.size + before.entries.size, 40)
    and every i, entry in after.entries {
      if i < news.size {
        entry.news == news[news.size - 1 - i]
      } else {
        entry == before.entries[i - news.size]
      }
    }
}

// Writes down one tick's news, and awards any feat that it has earned.
pub fn Logbook.note(edit self, news: [News], seconds: F64, flock: Flock) {
  claim writes_down(news, old self, self)

  // A feat is awarded when it's first earned, and is kept from then on.
  spec takeoffs = old @takeoffs_since_all_perched + news.count(item => item is :let_go(_, _))
  claim every feat: Feat {
    @feats.has(feat)
      == ((old @feats).has(feat) or is_earned(feat, flock, takeoffs, old @were_eight_stretched))
  }

  claim @takeoffs_since_all_perched == if are_all_perched(flock) { 0 } else { takeoffs }
  claim @were_eight_stretched
    == (are_all_perched(flock) and (old @were_eight_stretched or stretched_count(flock) >= 8))

  for item in news {
    number = @entries.first().map(entry => entry.number + 1) else 1
    @entries.insert(0, Entry { number, seconds: seconds.to_int_clamped(0), news: item })
    if item is :let_go(_, _) { @takeoffs_since_all_perched += 1 }
  }

  @entries.truncate(most_entries)
  @were_eight_stretched = is_full(flock) and (@were_eight_stretched or stretched_count(flock) >= 8)
  done = Feat.all.filter(feat => @is_happening(feat, flock))
  for feat in done { @feats.add(feat) }
  if is_full(flock) { @takeoffs_since_all_perched = 0 }
}

// What `note` would make of this logbook. It's for claims, which can't make a call that edits.
pub fn Logbook.noted(self, news: [News], seconds: F64, flock: Flock) -> Logbook {
  var logbook = copy self
  logbook.note(news, seconds, flock)
  logbook
}

// Each bird is where its latest entry says. One with no entry is perched, unless it may have had
// one that's no longer kept.
pub fn Logbook.agrees_with(self, flock: Flock) -> Bool {
  Warbler.all.all(warbler => {
    is_perched = flock.roost.place(warbler) != :flying
    match @entries.first_where(entry => entry.news.subject() == warbler) {
      some(latest) => is_perched == (latest.news is :landed(_, _))
      none => is_perched or @entries.size == most_entries
    }
  })
}

fn is_full(flock: Flock) -> Bool {
  claim result == are_all_perched(flock)

  flock.roost.perched_count() == Warbler.all.size
}

fn stretched_count(flock: Flock) -> Int {
  claim result == Warbler.all.count(
    warbler => flock.is_perched(warbler) and not flock.posture(warbler).is_steady()
  )

  Warbler.all.count(warbler => flock.activity(warbler) == :out_of_reach)
}

fn Logbook.is_happening(self, feat: Feat, flock: Flock) -> Bool {
  proved require not @were_eight_stretched or are_all_perched(flock)

  claim result == is_earned(feat, flock, @takeoffs_since_all_perched, @were_eight_stretched)

  match feat {
    :just_one => is_full(flock) and @takeoffs_since_all_perched == 1
    :eight_stretched => @were_eight_stretched and stretched_count(flock) == 0
    :blackpoll => flock.roost.place(:blackpoll) == :flying
    :empty_line => flock.roost.perched_count() == 0
  }
}

pub fn Entry.time(self) -> Text { "{@seconds / 60}:{(@seconds % 60).zero_pad(2)}" }

pub fn Entry.sentence(self) -> Text {
  match @news {
    :let_go(bird, shaking) => "{bird.short_title()} let go at {shaking}, past its {bird.tolerance}."
    :landed(bird, gap) => "{bird.short_title()} fitted its {bird.width} mm into a gap of {gap}."
  }
}
