// What has happened in a group, newest first.
import avatar { Avatar }
import calls
import widgets/relative_time { RelativeTime }
import ../../src/history
import ../../src/narration { Line }

pub view HistoryView(group_id: Text) {
  var before = ""
  live fetched = Server.history.page(group_id, @before)
  live page = calls.keep_previous(@fetched)

  <div class="stack history part">
    <h2>"Messages and history"</h2>
    <form
      class="message-form"
      key={group_id}
      on.submit={
        await Server.history.say(group_id, form)
        form.reset()
        @before = ""
      }
    >
      <div>
        <textarea
          name="text"
          aria-label="Message"
          rows="1"
          placeholder="Write a message"
          required
        ></textarea>
        <small class="muted">
          "The group reads this, and so do the engineers once it has asked for a move."
        </small>
      </div>
      <button>"Send"</button>
    </form>
    if @page.value is some(shown) {
      <ol class="lines">
        for line in shown.items { <HistoryLine line={line}/> }
      </ol>
      <div class="row">
        if not @before.is_empty() {
          <button class="ghost" on.click={@before = ""}>"Newest"</button>
        }
        if shown.next is some(next) {
          <button class="ghost" on.click={@before = next}>"Older"</button>
        }
      </div>
    }
  </div>
}

view HistoryLine(line: Line) {
  <li>
    <Avatar name={line.author}/>
    <div>
      <p class="typed">
        <span class="what"><strong>{line.author}</strong>" {line.action}"</span>
        <small class="muted"><RelativeTime at={line.at} is_past={true}/></small>
      </p>
      if not line.quote.is_blank() { <p class="typed said">{line.quote}</p> }
      if line.lapse is some(lapse) { <p class="warning lapse">{lapse}</p> }
    </div>
  </li>
}
