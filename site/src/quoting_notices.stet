// Stet quotes unsaved or clashing text inside an English sentence, where Hebrew or Arabic comes out
// in the wrong order. This draws just those notices, and Stet still draws the rest.
import notices { Buttons, Notices }
import ../../share/direction

pub view QuotingNotices(status: Bool = false, ...div) {
  <Notices status={status} ...>
    view show(notice) {
      (opening, quoted, closing) = cut_at_quotes(notice.text) else return
      if not direction.has_right_to_left(quoted) { return }

      <div class="card stack">
        <p>"{opening}…{closing}"</p>
        <blockquote class="lines">{quoted}</blockquote>
        <div class="row"><Buttons notice={notice}/></div>
      </div>
    }
  </Notices>
}

// A clash's `quote` is empty, so this goes by the sentence's outermost quotation marks.
fn cut_at_quotes(sentence: Str) -> (Text, Text, Text)? {
  (opening, rest) = sentence.cut_text("“")
  parts = (try rest).split_text("”").list()
  if parts.size < 2 { return none }
  (Text(opening), parts[..parts.size - 1].join("”"), Text(parts[parts.size - 1]))
}
