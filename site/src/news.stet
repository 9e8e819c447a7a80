// The takeoffs and landings that the flock reports, for the logbook and the sound.
import ./roost { Change }
import ./strength { Condition }
import ./warblers { Warbler }

// A bird that lets go while rested flies on.
pub type News =
  | let_go(warbler: Warbler, shaking: Int, condition: Condition)
  | landed(warbler: Warbler, gap: Int, is_new: Bool)

pub fn News.subject(self) -> Warbler {
  match self {
    :let_go(warbler, _, _) | :landed(warbler, _, _) => warbler
  }
}

pub spec fn News.change(self) -> Change {
  match self {
    :let_go(warbler, _, _) => :takeoff(warbler)
    :landed(warbler, _, _) => :landing(warbler)
  }
}

pub spec fn news_of(warbler: Warbler, news: [News]) -> [News] {
  news.filter(item => item.subject() == warbler)
}
