// The logbook, as it's shown.
import icons { Icon }
import ./logbook { Feat }
import ./voyage
import ./warblers { Warbler }

pub view Notes() {
  <section aria-label="Logbook">
    <div class="heading">
      <h2>"Logbook"</h2>
      <p class="score">"{voyage.world.logbook.feats.size} of {Feat.all.size} feats"</p>
    </div>
    <ul class="feats">
      for feat in Feat.all {
        is_done = voyage.world.logbook.feats.has(feat)
        <li class.done={is_done}>
          <Icon name={if is_done { icons.circle_check } else { icons.circle }}/>
          {feat.label}
          if feat == :all_seen_off {
            <span class="count">" {voyage.world.logbook.seen_off.size} of {Warbler.all.size}"</span>
          }

          if is_done { <span class="sr-only">" (done)"</span> }
        </li>
      }
    </ul>
    <p class="proviso">"Feats must be your own doing, not the weather’s."</p>
    <ol class="entries" tabindex="0" aria-label="Takeoffs and landings, newest first">
      for entry in voyage.world.logbook.entries {
        <li class.takeoff={entry.news is :let_go(_, _, _)}>
          <time>{entry.time()}</time>
          <span>{entry.sentence()}</span>
        </li>
      }

      if voyage.world.logbook.entries.is_empty() {
        <li class="quiet">"All twelve are resting. Takeoffs and landings will be noted here."</li>
      }
    </ol>
  </section>
}
