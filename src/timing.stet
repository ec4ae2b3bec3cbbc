// Draws one link: a chart of its frames, and below that the distance in steps.
import unicode
import extra/tui { Frame, Style }
import ./checker
import ./links { Link }
import ./moves { Amount, Cancel, Move, Roster }
import ./notation { Strike }

pub const height = 6

const label_columns = 14
const note_columns = 27

const faint = Style { dim: true }
const good = Style { color: :green, bold: true }
const bad = Style { color: :red, bold: true }

// Maps frames or steps to columns: `units` of them take `columns` columns.
data Scale { units: Int, columns: Int }

// The largest scale, up to `widest` columns each, at which `count` units fit beside the notes.
fn Scale.fitting(count: Int, widest: Int, frame: Frame) -> Scale {
  room = max(frame.columns - label_columns - note_columns - 1, 8)
  if count > room { return Scale { units: count, columns: room } }
  Scale { units: 1, columns: min(room / count, widest) }
}

fn Scale.x(self, unit: Int) -> Int { label_columns + Int(i128(unit) * @columns / @units) }

// Fills the units `from..to`. One frame can decide a link, so it's never scaled down to nothing.
fn Scale.fill(self, edit frame: Frame, y: Int, from: Int, to: Int, glyph: Str, style: Style) {
  if from < to {
    frame.put(@x(from), y, glyph.repeat(max(@x(to) - @x(from), 1)), style)
  }
}

// Cuts only between words, since a number that's cut off would read as a smaller one.
fn fitted(text: Str, columns: Int) -> Text {
  if tui.display_width(text) <= columns { return text }
  start = unicode.truncate(text, columns - 1, ellipsis: "")
  if start.cut_last(' ') is (words, some(_)) { "{words} …" } else { "…" }
}

fn caption(edit frame: Frame, y: Int, label: Str, note: Str) {
  frame.put(1, y, unicode.truncate(label, label_columns - 2), Style {})
  x = max(frame.columns - note_columns, label_columns + 9)
  frame.put(x, y, fitted(note, frame.columns - x), Style {})
}

pub fn heading(edit frame: Frame, title: Str, verdict: Str = "", style: Style = faint) {
  frame.put(0, 0, "─".repeat(frame.columns), faint)
  shown = unicode.truncate(title, max(frame.columns - verdict.size - 6, 1))
  frame.put(1, 0, " {shown} ", Style { bold: true })
  if not verdict.is_empty() {
    frame.append(" {fitted(verdict, frame.columns - 5)} ", style)
  }
}

fn ruler(edit frame: Frame, scale: Scale, frames: Int) {
  var interval = 5
  while scale.x(interval) - scale.x(0) <= "{frames}".size { interval *= 2 }
  frame.put(1, 1, "frame", faint)
  for at in 0..frames by interval {
    frame.put(scale.x(at), 1, fitted("{at}", frame.columns - scale.x(at)), faint)
  }
}

// Draws what follows a hit, on a chart that's at least `frames` long.
fn aftermath(edit frame: Frame, name: Str, hit: Move, is_cancel: Bool, frames: Int) -> Scale {
  total = max(frames, max(hit.stun, hit.recovery))
  scale = Scale.fitting(total, 2, frame)
  ruler(edit frame, scale, total)
  scale.fill(edit frame, 2, 0, hit.recovery, "▒", Style { color: :blue })
  caption(edit frame, 2, name, "{if is_cancel { "cancel" } else { "recovery" }} {hit.recovery}")
  scale.fill(edit frame, 4, 0, hit.stun, "█", Style { color: :yellow })
  caption(edit frame, 4, "opponent", "free on frame {hit.stun}")
  scale
}

fn spacing(edit frame: Frame, distance: Int, reach: Amount?) {
  arm = reach else 0
  scale = Scale.fitting(max(distance, arm) + 1, 3, frame)
  scale.fill(edit frame, 5, 0, distance, "·", faint)
  scale.fill(edit frame, 5, 0, arm, "━", Style { color: :cyan })
  if reach is not none { frame.put(scale.x(arm), 5, "┫", Style { color: :cyan }) }
  frame.put(scale.x(distance), 5, "◆", if reach is none or distance <= arm { good } else { bad })

  away = "{distance.with_noun("step", "steps")} away"
  caption(edit frame, 5, "distance", if reach is none { away } else { "{away}, reach {arm}" })
}

fn draw_link(edit frame: Frame, strikes: [Strike], last: Move, next: Move, link: Link) {
  title = notation.spell(strikes)
  if link.connects() {
    spare = links.spare_frames(last, next).with_noun("frame", "frames")
    heading(edit frame, title, "links, with {spare} to spare", good)
  } else {
    heading(edit frame, title, "escape: {checker.shortfall(link)}", bad)
  }

  arrival = links.hit_frame(last, next)
  scale = aftermath(edit frame, strikes[0].name, last, strikes[1].is_cancel, arrival + 1)
  scale.fill(edit frame, 3, last.recovery, arrival, "░", Style { color: :cyan })
  frame.put(scale.x(arrival), 3, "●", if link.frames_late == 0 { good } else { bad })
  caption(edit frame, 3, strikes[1].name, "windup {next.windup}, hits on {arrival}")
  scale.fill(edit frame, 4, last.stun, arrival + 1, "!", Style { ..bad, reverse: true })
  spacing(edit frame, link.distance, next.reach)
}

// Of the cancels that would be allowed after these moves, the one with the shortest delay.
fn quickest_cancel(strikes: [Strike], roster: Roster) -> Cancel? {
  listed = try roster.cancels.get(strikes[strikes.size - 1].name)
  var allowed = List<Cancel>()
  for name, cancel in listed {
    longer = strikes + [Strike { name, is_cancel: true }]
    if checker.refusal(longer, strikes.size, roster) is none { allowed.push(cancel) }
  }

  allowed.min_by(cancel => cancel.delay)
}

// Draws the last of these moves, which nothing follows yet, with the time that it leaves for
// another. `is_cancel` is whether >> comes next.
fn draw_opening(edit frame: Frame, strikes: [Strike], is_cancel: Bool, roster: Roster) {
  chain = checker.known_moves(strikes, roster)
  (name, move) = (strikes[chain.size - 1].name, chain[chain.size - 1])
  quickest = if is_cancel { quickest_cancel(strikes, roster) } else { none }
  hit = quickest.map(cancel => move.canceled(cancel)) else move

  heading(edit frame, notation.spell([Strike { name }, Strike { name: "…", is_cancel }]))
  scale = aftermath(edit frame, name, hit, quickest is not none, 1)
  if is_cancel and quickest is none {
    caption(edit frame, 3, "next move", "no cancel is allowed here")
  } else {
    scale.fill(edit frame, 3, hit.recovery, hit.stun, "·", Style { color: :green })
    longest = links.spare_frames(hit, Move { ..hit, windup: 0 })
    note = if longest < 0 { "none is quick enough" } else { "windup {longest} at most" }
    caption(edit frame, 3, "next move", note)
  }

  before = if links.check(chain).last() is some(link) { link.distance } else { 0 }
  spacing(edit frame, links.pushed(before, hit), none)
}

// Draws the link into the move at `at`. The first move has none, so it shows the link out of it.
pub fn draw(edit frame: Frame, strikes: [Strike], at: Size, roster: Roster) {
  (chain, next) = (checker.known_moves(strikes, roster), max(at, 1))
  if next < chain.size {
    (pair, verdicts) = (strikes[next - 1..next + 1], checker.check(strikes, roster))
    if verdicts[next] is :link(link) {
      draw_link(edit frame, pair, chain[next - 1], chain[next], link)
    } else {
      reason = verdicts[next].complaint(strikes[next].name) else panic("it's a refused cancel")
      heading(edit frame, notation.spell(pair), reason, bad)
    }
  } else if next == chain.size {
    draw_opening(edit frame, strikes[..next], strikes.get(next)?.is_cancel == true, roster)
  } else if at == 0 {
    heading(edit frame, "Any move can open a combo")
  } else {
    reason = checker.unknown_complaint(strikes[chain.size].name)
    heading(edit frame, "Not checked", reason, Style { color: :yellow })
  }
}
