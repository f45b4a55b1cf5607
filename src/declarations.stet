// Drafts the `global` that a restart lacks, where it assigns a local and means the global.
import ./drafts { Draft }
import ./findings { Findings }
import ./memory { attribute }
import ./places { Place }
import ./spared { holds_kept_state, is_seen_from }

// `skipped` has the labels of some leftovers to leave out.
pub fn draft(found: Findings, skipped: [Text]) -> Draft {
  meant = found.leftovers.filter(each => {
    each.reason is :local_instead(_)
      and not skipped.has(each.place.label)
      and not is_saved_after_local(found, each.place)
      and not found.is_held(each.place)
      and not holds_kept_state(found, each.place, Set())
  })

  Draft { globals: meant.map(each => copy each.place.name) }
}

// With a `global`, the restart's own line would reset it before a function saves it.
fn is_saved_after_local(found: Findings, place: Place) -> Bool {
  looks = found.run.looks.saved()
  first = found.run.touched.get(attribute(found.run.frame, place.name)) else return false
  looks.any(look => look.statement.start >= first.start)
    and is_seen_from(found, places.survey(found.start, found.after), looks, first, place)
}
