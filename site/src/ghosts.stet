// The ghosts that are kept in the browser. Each has a slot of its own, apart from the records, so
// one that can't be saved or read costs nothing else.
import storage
import ./rules/ghost { Ghost, keep_faster }
import ./rules/routes { Route }

live mill = storage.slot<Ghost?>("ghost-mill", none, shows_notice: false)
live market = storage.slot<Ghost?>("ghost-market", none, shows_notice: false)
live chapel = storage.slot<Ghost?>("ghost-chapel", none, shows_notice: false)

live hidden = storage.slot("ghost-hidden", false)
pub live are_shown = not @hidden.value

pub fn show(is_shown: Bool) { @hidden.set(not is_shown) }

pub fn saved_for(route: Route) -> Ghost? {
  found = try match route {
    :mill => @mill.value
    :market => @market.value
    :chapel => @chapel.value
  }

  if found.fits(route) { found } else { none }
}

pub fn save_if_faster(route: Route, latest: Ghost) {
  match route {
    :mill => @mill.change(kept => keep_faster(edit kept, latest, route))
    :market => @market.change(kept => keep_faster(edit kept, latest, route))
    :chapel => @chapel.change(kept => keep_faster(edit kept, latest, route))
  }
}

pub fn has_failed(route: Route) -> Bool {
  match route {
    :mill => @mill.has_failed
    :market => @market.has_failed
    :chapel => @chapel.has_failed
  }
}
