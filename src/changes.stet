// Decides which pieces change a station's current report, and writes its entry for each that does.
import ./history { History }
import ./ledger { Ledger }
import ./listing
import ./outstanding { Outstanding }
import ./piece { Heard, Piece }
import ./printed { shows }

pub spec fn is_news(ledger: Ledger, piece: Piece) -> Bool {
  every kept in ledger.pieces(piece.station) {
    kept.piece.heading.bulletin.revision < piece.heading.bulletin.revision
  }
}

// Files the piece in its hour's ledger, and writes its station's entry if that changes what's
// current.
pub inline fn put_change(edit out: List<u8>, edit ledger: Ledger, take heard: Heard) {
  proved require heard.hour() == ledger.hour

  claim ledger.has_taken(old ledger, old heard)
  claim out == old out or shows(out, old out.size, ledger, (old heard).piece().station)

  // A misfiled piece is never a change. Any other that was issued after all the rest always is.
  claim if (old heard) is :misfiled(_) {
    out == old out
  } else if is_news(old ledger, (old heard).piece()) {
    shows(out, old out.size, ledger, (old heard).piece().station)
  }

  (lone, sound) = ledger.add_with(
    heard,
    (edit filed, take piece) => put_history_change(edit out, edit filed, piece),
  ) else return
  listing.put_lone(edit out, ledger.hour_text, sound.station, lone, sound.rest)
  proof printed.shows_lone(
    out,
    old out.size,
    ledger.hour_text,
    sound.station,
    ledger.pieces(sound.station),
  )
}

fn put_history_change(edit out: List<u8>, edit ledger: Ledger, take piece: Piece) {
  proved require piece.heading.bulletin.hour == ledger.hour

  claim ledger.has_filed(old ledger, old piece)
  claim out == old out or shows(out, old out.size, ledger, (old piece).station)
  claim if is_news(old ledger, old piece) { shows(out, old out.size, ledger, (old piece).station) }

  number = ledger.make_history(piece.station)
  effect = ledger.with_history(number, history => history.effect_of(piece))
  before = if effect is :unknown { ledger.with_history(number, current_reading) } else { [] }
  _ = ledger.add_to_history(piece)
  if effect is :nothing { return }

  if effect is :replaces or ledger.with_history(number, current_reading) != before {
    listing.put_station(edit out, ledger, number, Outstanding.new())
  }
}

// What the current report says, apart from where and how often it was heard.
fn current_reading(history: History) -> List<u8> {
  reports = history.entry()
  var out = List<u8>()
  out.reserve(256)
  out.push(reports[0].bulletin().revision)
  listing.put_content(edit out, reports[0])
  out
}
