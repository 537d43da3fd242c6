// One announcement, and the button that acknowledges it.
import icons { Icon }
import locale
import router
import ../../share/direction
import ../../src/board { Reading, Receipt, Revision }
import ./history { ChangesSince, History }
import ./labels { audience_label, DueBadge }
import ./layout { Shell }

// How far someone has got with an announcement. `opened` is the version that they began to read,
// and `replaced` is the one that they were reading before, if they've asked to see that change.
data Bookmark { opened: Int, replaced: Int? = none }

// The bookmark that each announcement was left with, by its id, and whether a change was waiting to
// be shown. A screen's own var is lost when it's left, and again when Back or Forward has shown an
// old result and the new one arrives.
var left_off = Map<Text, (Bookmark, Bool)>()

// A link starts a new reading from the top, unless a change is still waiting to be shown. Back and
// Forward go on with the last one, and may show an even earlier version.
fn starting_point(id: Str, shown: Int) -> Bookmark {
  if @left_off.get(id) is some((last, was_interrupted))
      and (was_interrupted or router.arrival == :back_forward) {
    return Bookmark { ..last, opened: min(last.opened, shown) }
  }

  Bookmark { opened: shown }
}

view ReadingScreen(id: Text) at "/announcements/{id}" in Shell {
  live reading = await Server.board.reading(id)
  live current = @reading.current
  live revisions = @reading.earlier + [@current]
  live is_owed = @reading.duty is some(duty) and duty.standing != :acknowledged
  live last_acknowledged = @reading.receipts.last()?.version

  // The text follows the server, so it can change under someone who has just finished reading it.
  // Their button is then taken away until they've been shown the change.
  var bookmark = starting_point(id, @current.number)
  live is_interrupted = @is_owed and @reading.last_substantial > @bookmark.opened

  task remember {
    restart on @bookmark, @is_interrupted

    @left_off[id] = (@bookmark, @is_interrupted)
  }

  fn show_changes() {
    @bookmark = Bookmark { opened: @current.number, replaced: @bookmark.opened }
    Window.focus("announcement")
    Window.scroll_to("announcement")
  }

  <title>{direction.isolated(@current.title)}</title>
  <article id="announcement" class="stack reading" tabindex="-1">
    <Heading reading={@reading} is_owed={@is_owed}/>
    if @is_owed {
      // They need both, since a revision can undo the one that they were reading.
      if @bookmark.replaced is some(number) and number > (@last_acknowledged else 0) {
        <ChangesSince number={number} revisions={@revisions}/>
      }
      if @last_acknowledged is some(number) {
        <ChangesSince number={number} revisions={@revisions}/>
      }
    }
    <div class="wording lines">{@current.body}</div>
    <div class="card sign-off" class.is-owed={@is_owed} aria-live="polite">
      if not @is_owed {
        <Settled receipt={@reading.receipts.last()} reading={@reading}/>
      } else if @is_interrupted {
        <p>"This was substantially revised while you had it open."</p>
        <button on.click={show_changes()}>"Show me what changed"</button>
      } else {
        <p>"By acknowledging, you confirm that you've read version {@current.number}."</p>
        <button class="primary" on.click={await Server.board.acknowledge(id, @current.number)}>
          <Icon name={icons.check}/>"Acknowledge"
        </button>
      }
    </div>
    if @current.number > 1 {
      <History revisions={@revisions} receipts={@reading.receipts}/>
    }
  </article>
}

view Heading(reading: Reading, is_owed: Bool) {
  current = reading.current

  <hgroup>
    <h1 dir="auto">{current.title}</h1>
    <p>"Version {current.number} · {current.author} · {locale.moment_date(current.at)}"</p>
  </hgroup>
  <div class="row">
    if reading.duty is some(duty) {
      <span class="audience"><Icon name={icons.users}/>{audience_label(duty.audience)}</span>
      if is_owed { <DueBadge due={duty.due}/> }
    }
  </div>
}

view Settled(receipt: Receipt?, reading: Reading) {
  if receipt is some(given) {
    <span class="emblem done"><Icon name={icons.check}/></span>
    <p class="titled">
      <strong>"You acknowledged version {given.version} on {locale.moment_date(given.at)}."</strong>
      if reading.duty is none {
        <small>"It's no longer asked of you."</small>
      } else if given.version < reading.current.number {
        <small>"The revisions since then are minor, so that still counts."</small>
      }
    </p>
  } else {
    <p>"You aren't being asked to acknowledge this."</p>
  }
  <a class="button" href="/">"Back to the board"</a>
}
