// What makes it safe for analysis to begin at the bookmark. This is only for proofs.
import ./dungeon { Place, place_count }
import ./history { leaves_alone }
import ./ledger { latest }
import ./record { Entry, Lsn, SpellId }
import ./storage { Page }

// How many records come before it.
pub spec fn skipped_by(bookmark: Lsn) -> Int { max(bookmark - 1, 0) }

// The records from the bookmark on list all that's left over from those before it: each spell that
// was unfinished, and each page in storage that lacks a change.
pub spec fn is_safe(bookmark: Lsn, log: [Entry], pages: [Page; place_count]) -> Bool {
  opaque

  claim if bookmark == 0 { result }

  skipped = skipped_by(bookmark)
  bookmark <= log.size
    and (every spell: SpellId {
      latest(log[..skipped], spell) == 0 or lists_spell(log, skipped, log.size, spell)
    })
    and every place: Place {
      stamp = pages[Int(place)].lsn
      leaves_alone(log, place, stamp, skipped) or lists_page(log, skipped, place, stamp)
    }
}

pub spec fn lists_spell(log: [Entry], from: Int, to: Int, spell: SpellId) -> Bool {
  any index in 0..log.size {
    from <= index < to and log[index] is :under_way(listed, _) and listed == spell
  }
}

// A record says that the page is dirty, since no later than the first change after its stamp.
pub spec fn lists_page(log: [Entry], from: Int, place: Place, stamp: Lsn) -> Bool {
  any index in 0..log.size {
    from <= index
      and log[index] is :dirty(listed, since)
      and listed == place
      and since <= log.size
      and leaves_alone(log, place, stamp, since - 1)
  }
}

pub proof fn stays_safe_as_log_grows(
  bookmark: Lsn,
  log: [Entry],
  longer: [Entry],
  pages: [Page; place_count],
) {
  require log.is_prefix_of(longer)
  claim if is_safe(bookmark, log, pages) { is_safe(bookmark, longer, pages) }
}

pub proof fn stays_safe_as_page_is_written(
  bookmark: Lsn,
  log: [Entry],
  pages: [Page; place_count],
  place: Place,
  page: Page,
) {
  claim if is_safe(bookmark, log, pages) and pages[Int(place)].lsn <= page.lsn {
    is_safe(bookmark, log, pages.with_item_at(Int(place), page))
  }
}
