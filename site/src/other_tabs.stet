// Keeps this tab in step with the others, which all play the one saved duel.
import ./duel { Duel }
import ./picks
import ./saving
import ./session

// Whether the duel's last change was made in another tab.
pub var is_following = false

// The duel as it was before any change that this tab has yet to follow.
var last_seen = copy saving.latest

// Makes `next` every tab's duel. If another tab got in first, this follows it and returns false.
pub fn share(next: Duel) -> Bool {
  is_saved = saving.save(next)
  if is_saved { (@is_following, @last_seen) = (false, next) } else { follow() }
  is_saved
}

pub fn follow() {
  picks.after_change_in_other_tab(@last_seen, saving.latest)
  (@is_following, @last_seen) = (true, saving.latest)
  session.cut_to_current()
}
