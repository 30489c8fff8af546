// What a group and the engineers have said about its request.
import widgets/relative_time { RelativeTime }
import ../../src/progress { Progress, Reply, Setback }

pub view Complaint(progress: Progress) {
  <Quote text={progress.complaint}>
    "{progress.asker} asked " <RelativeTime at={progress.asked_at} is_past={true}/>
  </Quote>
}

pub view Declined(refusal: Reply) {
  <Quote text={refusal.text}>"{refusal.engineer} declined the request"</Quote>
}

pub view Failed(setback: Setback) {
  <Quote text={setback.reply.text}>
    "{setback.reply.engineer} marked the move to {setback.server} as failed"
  </Quote>
}

pub view Quote(text: Str, children: view()) {
  <figure class="quote">
    <blockquote class="typed">{text}</blockquote>
    <figcaption>children()</figcaption>
  </figure>
}

pub view PublicWarning() {
  <p class="muted">"The group will read this, so leave out anything from the capacity notes."</p>
}
